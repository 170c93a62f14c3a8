// Reads and checks the office's config file.
import json { Json }
import time { Date }
import unicode
import zone { Zone }
import ./authors { People }
import ./layout { Layout, Role }
import ./office_hours { OfficeHours, Shift, Week }
import ./time_limits { Keyword, TimeLimit, Urgency }

pub data Config {
  layout: Layout,
  people: People,
  hours: OfficeHours,
  urgency: Urgency,
  follow_up_limit: TimeLimit?,  // the time allowed between answers, if follow-ups are on
}

pub data Invalid { reason: Text }

// With at most this many, a deadline fits in the calendar even if the office opens a minute a week.
type Hours = F64 where 0.01 <= it <= 1000.0, "must be from 0.01 to 1000 hours"

type Address = Text
  where it.has('@') and not it.has('<') and not it.has(' '), "must be an address, or @ and a domain"

type Addresses = List<Address> where not it.is_empty(), "needs at least one address"

// The config as it's written.
data File is Json {
  office: Addresses,
  not_tenants: List<Address> = [],
  inbox: List<Text> = ["Inbox"],
  sent: List<Text> = ["Sent"],
  finished: List<Text> = ["Finished"],
  ignored_subfolders: List<Text> = ["Drafts", "Junk", "Outbox", "Spam", "Trash"],
  time_zone: Text? = none,
  office_hours: Map<Text, List<Text>>,
  holidays: List<Date> = [],
  deadline_hours: Hours,
  urgent_words: Map<Text, Hours> = Map(),
  emergency_words: Map<Text, Hours> = Map(),
  follow_up_hours: Hours? = none,
  follow_up_words: Map<Text, Hours>? = none,
}

type Day = mon | tue | wed | thu | fri | sat | sun

// `find_zone` looks up a time zone by its name, or the machine's own if it's given none.
pub fn parse(bytes: [u8], find_zone: fn(Text?) -> Zone?) -> Config {
  file = json.decode_strict<File>(bytes) catch e { fail Invalid { reason: "{e}" } }
  local = find_zone(file.time_zone)
    else fail Invalid { reason: "unknown time zone {file.time_zone else "in TZ"}" }
  Config {
    layout: file.layout(),
    people: People {
      office: file.office.map(address => unicode.lower(address)),
      not_tenants: file.not_tenants.map(address => unicode.lower(address)),
    },
    hours: OfficeHours { zone: local, week: file.week(), holidays: Set.of(file.holidays) },
    urgency: file.urgency(),
    follow_up_limit: file.follow_up_limit(),
  }
}

fn File.layout(self) -> Layout {
  if @inbox.is_empty() { fail Invalid { reason: "inbox needs at least one folder" } }
  var roles = Map<Text, Role>()
  add_folders(edit roles, @inbox, :inbox)
  add_folders(edit roles, @sent, :sent)
  add_folders(edit roles, @finished, :finished)
  Layout { roles, ignored: @ignored_subfolders }
}

fn add_folders(edit roles: Map<Text, Role>, names: [Text], role: Role) {
  for name in names {
    parts = name.split('/').filter(part => part is not "" | ".")
    if name.starts_with("/") or parts.has("..") {
      fail Invalid { reason: "the folder {name} has to be a path inside the mail folder" }
    }

    path = parts.join("/")
    if roles.has(path) { fail Invalid { reason: "the folder {name} is listed twice" } }
    roles[path] = role
  }
}

fn File.week(self) -> Week {
  var week = List.filled(7, List<Shift>())
  for days, times in @office_hours {
    (from, to) = days.cut('-')
    (some(first), some(last)) = (Day.from_name(from), Day.from_name(to else from))
      else fail Invalid { reason: "expected days such as mon-fri or sat, and not {days}" }

    for text in times {
      shift = Shift.parse(text)
        else fail Invalid { reason: "expected hours such as 09:00-17:00, and not {text}" }
      for offset in 0..=(Int(last) - Int(first)).floor_mod(7) {
        week[(Int(first) + offset) % 7].push(shift)
      }
    }
  }

  if week.all(shifts => shifts.is_empty()) { fail Invalid { reason: "the office is never open" } }
  week
}

fn duration(hours: Hours) -> Duration {
  Duration.from_seconds((hours * 3600.0).round().to_int() else panic("Hours has a range"))
}

// What an error calls each kind of word, and the setting whose hours it can't exceed.
table WordKind | label: Str  | any_word: Str       | capped_by: Str? {
  urgent       | "urgent"    | "an urgent word"    | "deadline_hours"
  emergency    | "emergency" | "an emergency word" | none
  follow_up    | "follow-up" | "a follow-up word"  | "follow_up_hours"
}

// `usual` is the hours allowed when none of the words is found.
fn keywords(kind: WordKind, words: Map<Text, Hours>, usual: Hours) -> List<Keyword> {
  words.map((word, hours) => {
    if kind.capped_by is some(setting) and hours > usual {
      fail Invalid { reason: "the {kind.label} word {word} has more than {setting}" }
    }

    Keyword.new(word, duration(hours)) catch _ {
      fail Invalid { reason: "{kind.any_word} needs a letter or a digit" }
    }
  })
}

fn time_limit(kind: WordKind, words: Map<Text, Hours>, usual: Hours) -> TimeLimit {
  TimeLimit { usual: duration(usual), words: keywords(kind, words, usual) }
}

fn File.urgency(self) -> Urgency {
  Urgency {
    limit: time_limit(:urgent, @urgent_words, @deadline_hours),
    emergencies: keywords(:emergency, @emergency_words, @deadline_hours),
  }
}

fn File.follow_up_limit(self) -> TimeLimit? {
  if @follow_up_hours is none and @follow_up_words is not none {
    fail Invalid { reason: "follow_up_words needs follow_up_hours" }
  }

  time_limit(:follow_up, @follow_up_words else Map(), try @follow_up_hours)
}
