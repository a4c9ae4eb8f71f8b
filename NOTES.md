# Notes

## Open questions
- **Which format?** SPEC.md names none. Its definition messages, reusable slots and short times are
  those of FIT, which running watches write, so the program reads and writes FIT activity files.
- **Who wins an overlap?** The recording that started first. The other one only adds what it
  recorded after the first one's last sample.

## Rules that must always hold
1. Every sample that's kept has exactly the time at which my watch took it.
2. My distance never goes down, and it doesn't grow while nothing was recording.
3. No stretch of my run is lost at the join, and none is counted twice.
4. A missing heart rate stays missing. It's never written as zero, and never lowers an average.
5. Time that wasn't recorded is shown as a pause, and my splits add up to my run.
6. The joined file is a valid recording, written whole or not at all, and never over an original.
