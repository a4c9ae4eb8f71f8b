// The add-on apps whose fields appear in samples. Each file numbers its apps for itself, so the
// same number can mean one app before a restart and another after it.
import ./fit/message { AppField, Message }
import ./fit/profile

type Number = u8 where it < 0xff

// These are the messages that declare an app and its fields, without the app's number.
data App { id: Message? = none, descriptions: Map<u8, Message> = Map() }

pub data Apps { by_number: Map<u8, App> = Map() }

pub data TooManyApps {}

TooManyApps is Shown {
  fn text(self) -> LogLine {
    "the recordings have more than the 255 apps that FIT can number"
  }
}

pub fn find(messages: [Message]) -> Apps {
  var apps = Apps {}
  for each in messages {
    if each.kind() == profile.app_id {
      number = number_in(each, profile.app_id_app) else continue
      apps.by_number.get_or_insert(number, App {}).id = without(each, profile.app_id_app)
    } else if each.kind() == profile.description {
      number = number_in(each, profile.description_app) else continue
      field = number_in(each, profile.description_field) else continue
      edit app = apps.by_number.get_or_insert(number, App {})
      app.descriptions[field] = without(each, profile.description_app)
    }
  }

  apps
}

fn number_in(message: Message, field: u8) -> u8? { Number.of(try message.get(field)) }

fn without(declaration: Message, number_field: u8) -> Message {
  var bare = Message { ..declaration, time: none }
  bare.remove(number_field)
  bare.renumber_apps(_ => none)
  bare
}

// A field that isn't described has no type, and other programs refuse a file that has one.
pub fn Apps.describes(self, field: AppField) -> Bool {
  @by_number.get(field.app) is some(app) and app.descriptions.has(field.number)
}

// Adds the apps of another file, and returns what each of their numbers has become.
pub fn Apps.merge(edit self, other: Apps) -> Map<u8, u8> fails TooManyApps {
  var renumbered = Map<u8, u8>()
  for old_number, app in other.by_number {
    number = @number_for(app) else fail TooManyApps {}
    @by_number[number] = app
    renumbered[old_number] = number
  }

  renumbered
}

// Returns the number that this app already has, or else the lowest that's free.
fn Apps.number_for(self, app: App) -> u8? {
  for number, known in @by_number {
    if known == app { return number }
  }

  for number in u8(0)..0xff {
    if not @by_number.has(number) { return number }
  }

  none
}

pub fn Apps.to_messages(self) -> List<Message> {
  var messages = List<Message>()
  for number, app in @by_number {
    messages.push(numbered(app.id else Message.new(profile.app_id), profile.app_id_app, number))
    for _, description in app.descriptions {
      messages.push(numbered(description, profile.description_app, number))
    }
  }

  messages
}

fn numbered(take declaration: Message, number_field: u8, number: u8) -> Message {
  declaration.set(number_field, :uint8, number)
  declaration
}
