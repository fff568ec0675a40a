// The people who come to the hearings, and what they say.
import ./rules/layout { StreetId }
import ./rules/requests { Request, patience }

// These lists have sizes with no common factor, so that no two streets get the same name.
const first_names: List<Text> = [
  "Dolores", "Hank", "Priya", "Marcus", "Wen", "Odile", "Tomás", "June", "Abdi", "Rosa", "Walt",
]

const last_names: List<Text> = [
  "Okafor", "Lindqvist", "Reyes", "Novak", "Chen", "Bouchard", "Haddad", "Pruitt", "Kowalski",
]

const complaints: List<Text> = [
  "Why seal streets that look fine, when mine is falling apart?",
  "That's my second tire this spring.",
  "The school bus goes the long way round now.",
  "There's a duck living in one of the potholes.",
  "I pay the same taxes as the people on the smooth streets.",
  "My mother can't cross it with her walker.",
  "I can tell I'm home with my eyes shut.",
]

const reminders: List<Text> = [
  "I was here last year. It hasn't fixed itself.",
  "Me again. The holes have joined up.",
  "You sealed half the town since I last asked.",
]

const pleas: List<Text> = [
  "Third year running. The kids have named the big one.",
  "I've brought a piece of it with me this time.",
  "We've planted geraniums in it.",
]

const farewells: List<Text> = [
  "This is the last time I'll ask.",
  "After tonight I give up, and buy a tractor.",
]

pub fn name_of(street: StreetId) -> Text {
  "{first_names[street % first_names.size]} {last_names[street % last_names.size]}"
}

pub fn speech(request: Request) -> Text {
  lines = match request.times_asked {
    1 => complaints
    2 => reminders
    times if times < patience => pleas
    else => farewells
  }

  lines[request.street % lines.size]
}
