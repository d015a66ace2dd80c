// The mechanic's glossary: which functions there are, which wires each has, and what people call
// them.
import unicode
import ./colors
import ./grid { Column, Mistake }
import ./words

// A required function is one that a controller can't run without, so the verdict asks for it if the
// controller's sheet has it. On the bicycle's, it's only wired before the ordinary ones.
pub type Importance = brake_cutoff | required | ordinary

// One of a function's wires, such as the throttle's "signal". Some parts lack an optional one.
pub data Role { name: Text, is_optional: Bool = false }

pub data Function { name: Text, importance: Importance = :ordinary, roles: List<Role> = [] }

// What a label means. A general word such as "signal" has a role but no function. A common role,
// such as ground, is the same wire in every function that has it.
pub data Term { function: Text?, role: Text }

pub type Glossary {
  pub readonly functions: Map<Text, Function> = Map(),
  common_roles: Set<Text> = Set(),
  function_by_name: Map<Text, Text> = Map(),
  term_by_label: Map<Text, Term> = Map(),
}
  claim every name, function in @functions { function.name == name }
  claim every _, name in @function_by_name { @functions.has(name) }

  // A label never means a wire that its function lacks, since no part would gather such a wire.
  claim every _, term in @term_by_label {
    if term.function is some(name) { lists_wire(@functions, name, term.role) }
  }

pub spec fn lists_wire(functions: Map<Text, Function>, name: Str, role: Str) -> Bool {
  functions.get(name) is some(function) and any each in function.roles { each.name == role }
}

pub spec fn is_cutoff_function(name: Str, glossary: Glossary) -> Bool {
  glossary.functions.get(name) is some(function) and function.importance == :brake_cutoff
}

pub spec fn names_cutoff(text: Str, glossary: Glossary) -> Bool {
  glossary.function_named(text) is some(name) and is_cutoff_function(name, glossary)
}

pub fn Glossary.term(self, label: Str) -> Term? { @term_by_label.get(words.key(label)) }

// Returns the function that `name` is one of the names of.
pub fn Glossary.function_named(self, name: Str) -> Text? { @function_by_name.get(words.key(name)) }

pub fn Glossary.is_brake(self, function: Str) -> Bool {
  @functions[function].importance == :brake_cutoff
}

pub fn Glossary.brake_named(self, name: Str) -> Function? {
  function = try @function_named(name)
  if @is_brake(function) { @functions[function] } else { none }
}

pub fn Glossary.is_common(self, role: Str) -> Bool { @common_roles.has(role) }

pub fn Function.has_role(self, name: Str) -> Bool { @roles.any(role => role.name == name) }

pub fn Term.text(self) -> Text {
  if @function is some(function) { "{function} {@role}" } else { @role }
}

table Kind     | spellings: Str {
  plain        | ""
  brake_cutoff | "brake cutoff|刹车断电"
  required     | "required|必需"
  optional     | "optional|可选"
  common       | "common|公共"
}

// One row. It names a function if `role` is blank, and is a general word if `function` is.
data Entry { line: Int, function: Text, role: Text, labels: List<Text>, kind: Kind }

pub fn parse(text: Str) -> Glossary {
  entries = read_entries(text)
  var glossary = Glossary {}
  for at, entry in entries {
    invariant every done in 0..at { glossary.has_wire_of(entries[done]) }

    glossary.define(entry)
  }

  for entry in entries {
    if entry.function.is_empty() { continue }
    if glossary.functions[entry.function].roles.all(role => role.is_optional) {
      fail entry.mistake("{entry.function} needs a wire that isn't optional")
    }

    if not entry.role.is_empty() { glossary.define_compounds(entry, entries) }
  }

  glossary
}

fn read_entries(text: Str) -> List<Entry> {
  rows = grid.read(text, [
    Column { headings: "function|功能", is_required: true },
    Column { headings: "wire|线", is_required: true },
    Column { headings: "labels|label|标签", is_required: true },
    Column { headings: "kind|类别", is_required: true },
  ])

  var entries = List<Entry>(), functions = Map<Text, Text>(), roles = Map<Text, Text>()
  for row in rows {
    [function, role, labels, kind] = row.cells else panic("a row has a cell for each column")
    entries.push(Entry {
      line: row.line,
      // However a name is typed later, it keeps its first spelling.
      function: functions.get_or_insert(words.key(function), function),
      role: roles.get_or_insert(words.key(role), role),
      labels: split_labels(labels),
      kind: Kind.all.first_where(each => words.is_one_of(kind, each.spellings)) else fail Mistake {
        line: row.line,
        message: "the kind \"{kind}\" isn't brake cutoff, required, optional or common",
      },
    })
  }

  entries
}

pub fn split_labels(cell: Str) -> List<Text> {
  labels = unicode.split_where(cell, c => c is '|' | '｜' | '、').map(unicode.trim)
  labels.filter(label => not label.is_empty()).map(label => copy label)
}

fn Entry.mistake(self, message: Str) -> Mistake { Mistake { line: @line, message } }

spec fn Glossary.has_wire_of(self, entry: Entry) -> Bool {
  entry.function.is_empty()
    or entry.role.is_empty()
    or lists_wire(@functions, entry.function, entry.role)
}

fn Glossary.define(edit self, entry: Entry) {
  claim if succeeds { @has_wire_of(entry) }
  claim every other: Entry {
    if (old self).has_wire_of(other) { @has_wire_of(other) }
  }

  for word in [entry.function, entry.role] + entry.labels {
    if colors.is_only_color(word) {
      fail entry.mistake("\"{word}\" is only a color, and a color never establishes a match")
    }
  }

  match (entry.function.is_empty(), entry.role.is_empty()) {
    (true, true) => fail entry.mistake("the row needs a function or a wire")
    (true, false) => @define_general_word(entry)
    (false, true) => @define_function(entry)
    (false, false) => @define_role(entry)
  }
}

fn Glossary.define_general_word(edit self, entry: Entry) {
  if entry.kind is not :plain | :common {
    fail entry.mistake("a wire with no function can only be of the kind common")
  }

  if entry.kind == :common { @common_roles.add(entry.role) }
  for label in [entry.role] + entry.labels {
    @add_label(entry, label, Term { function: none, role: entry.role })
  }
}

fn Glossary.define_function(edit self, entry: Entry) {
  if @functions.has(entry.function) {
    fail entry.mistake("{entry.function} already has a row with no wire")
  }

  importance: Importance = match entry.kind {
    :brake_cutoff => :brake_cutoff
    :required => :required
    :plain => :ordinary
    :optional | :common => fail entry.mistake("only a wire can be {entry.kind.name}")
  }

  @functions[entry.function] = Function { name: entry.function, importance }
  for name in [entry.function] + entry.labels {
    owner = @function_by_name.get_or_insert(words.key(name), entry.function)
    if owner != entry.function {
      fail entry.mistake("\"{name}\" is already a name for {owner}")
    }
  }
}

fn Glossary.define_role(edit self, entry: Entry) {
  if entry.kind is not :plain | :optional {
    fail entry.mistake("a function's wire can only be of the kind optional")
  }

  edit function = @functions.get(entry.function)
    else fail entry.mistake("{entry.function} needs a row with no wire above this one")
  if function.has_role(entry.role) {
    fail entry.mistake("{entry.function} {entry.role} is listed twice")
  }

  function.roles.push(Role { name: entry.role, is_optional: entry.kind == :optional })
  for label in entry.labels {
    @add_label(entry, label, Term { function: entry.function, role: entry.role })
  }
}

// A function's name and a general word make a label, as 转把 and 信号 make 转把信号.
fn Glossary.define_compounds(edit self, entry: Entry, entries: [Entry]) {
  proved require lists_wire(@functions, entry.function, entry.role)
  claim identical(@functions, old @functions)

  names = [entry.function] + labels_of(entries, entry.function, "")
  for name in names {
    for word in [entry.role] + labels_of(entries, "", entry.role) {
      @add_label(entry, "{name} {word}", Term { function: entry.function, role: entry.role })
    }
  }
}

fn labels_of(entries: [Entry], function: Str, role: Str) -> List<Text> {
  entries.flat_map(entry => {
    if entry.function == function and entry.role == role { entry.labels } else { [] }
  })
}

// A label never has two meanings, so the order of the rows can't decide a match.
fn Glossary.add_label(edit self, entry: Entry, label: Str, term: Term) {
  proved require if term.function is some(name) { lists_wire(@functions, name, term.role) }
  claim identical(@functions, old @functions)

  meaning = @term_by_label.get_or_insert(words.key(label), term)
  if meaning != term {
    fail entry.mistake("\"{label}\" would mean both {meaning.text()} and {term.text()}")
  }
}
