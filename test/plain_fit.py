"""A plain FIT writer and reader for the scripts. It shares no code with the program."""
import struct
from collections import namedtuple

TIME, ALTITUDE, HEART_RATE, CADENCE, DISTANCE, ENHANCED_ALTITUDE = 253, 2, 3, 4, 5, 78
FILE_ID, SESSION, LAP, SAMPLE, EVENT, ACTIVITY = 0, 18, 19, 20, 21, 34
ENUM, UINT8, UINT16, SINT32, UINT32 = 0x00, 0x02, 0x84, 0x85, 0x86
SESSION_END = 7

# 08:00:00 on 2027-01-05.
START = 1_168_070_400

# Each base type's struct code, and the value that means "missing".
TYPES = {
    ENUM: ("B", 0xFF),
    UINT8: ("B", 0xFF),
    UINT16: ("H", 0xFFFF),
    SINT32: ("i", 0x7FFFFFFF),
    UINT32: ("I", 0xFFFFFFFF),
}


def checksum(data):
    crc = 0
    for byte in data:
        crc ^= byte
        for _ in range(8):
            crc = (crc >> 1) ^ 0xA001 if crc & 1 else crc >> 1
    return crc


class Watch:
    """Writes as a small device might, by defining one of two slots again whenever it has to."""

    def __init__(self, order="<"):
        self.order, self.body, self.slots, self.anchor = order, bytearray(), {}, None

    def add(self, kind, time, fields):
        """Each field is (number, base type, value or None)."""
        is_short = kind == SAMPLE and self.anchor is not None and 0 <= time - self.anchor < 32
        if time is not None:
            self.anchor = time
            if not is_short:
                fields = fields + [(TIME, UINT32, time)]

        slot, layout = int(is_short), (kind, [field[:2] for field in fields])
        if self.slots.get(slot) != layout:
            self.slots[slot] = layout
            self.body += bytes([0x40 | slot, 0, self.order == ">"])
            self.body += struct.pack(self.order + "HB", kind, len(fields))
            for number, base, _ in fields:
                self.body += bytes([number, struct.calcsize(TYPES[base][0]), base])

        self.body.append(0x80 | slot << 5 | time % 32 if is_short else slot)
        for _, base, value in fields:
            code, missing = TYPES[base]
            self.body += struct.pack(self.order + code, missing if value is None else value)

    def timer(self, time, is_running):
        self.add(EVENT, time, [(0, ENUM, 0), (1, ENUM, 0 if is_running else 4)])

    def saved(self):
        file = struct.pack("<BBHI4s", 12, 0x10, 100, len(self.body), b".FIT") + self.body
        return file + struct.pack("<H", checksum(file))

    def interrupted(self):
        """The size was never filled in, and the next message was only begun."""
        return struct.pack("<BBHI4s", 12, 0x10, 100, 0, b".FIT") + self.body + b"\xa1\x12"


def decode(file):
    """Returns each message as (kind, {field: value or None}), and asserts that the file is valid."""
    header_size, _, _, size, signature = struct.unpack_from("<BBHI4s", file)
    assert signature == b".FIT" and len(file) == header_size + size + 2
    assert checksum(file[:header_size]) == 0 and checksum(file) == 0

    at, slots, anchor, messages = header_size, {}, None, []
    while at < header_size + size:
        header = file[at]
        at += 1
        if header & 0xC0 == 0x40:
            order = "<>"[file[at + 1]]
            kind, count = struct.unpack_from(order + "HB", file, at + 2)
            at += 5
            slots[header & 15] = kind, order, [file[i:i + 3] for i in range(at, at + 3 * count, 3)]
            at += 3 * count
            continue

        kind, order, layout = slots[header >> 5 & 3 if header & 0x80 else header & 15]
        values = {}
        for number, field_size, base in layout:
            code, missing = TYPES[base]
            (value,) = struct.unpack(order + code, file[at:at + field_size])
            assert number not in values
            values[number] = None if value == missing else value
            at += field_size

        if header & 0x80:
            low = header & 31
            values[TIME] = (anchor & ~31) + low + (32 if low < anchor & 31 else 0)
        anchor = values.get(TIME, anchor)
        messages.append((kind, values))

    assert at == header_size + size
    return messages


Activity = namedtuple("Activity", "file_id samples events laps session")


def read(file):
    """Returns a joined file's messages by kind, each as {field: value or None}."""
    messages = decode(file)
    assert messages[0][0] == FILE_ID and messages[-1][0] == ACTIVITY
    [file_id], samples, events, laps, [session] = (
        [values for each, values in messages if each == kind] for kind in (FILE_ID, SAMPLE, EVENT, LAP, SESSION))
    return Activity(file_id, samples, events, laps, session)
