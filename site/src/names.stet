// The sentences tell services apart by name, so each name has to be plain, and no two the same.
import unicode
import ./service { Name, Service, max_name_length }

// Case, extra spaces and invisible characters don't make a name different to whoever reads it.
pub fn as_read(name: Str) -> Text {
  var visible = ""
  for char in name.chars {
    if not unicode.is_default_ignorable(char) { visible.push_char(char) }
  }

  unicode.name_key(unicode.words(visible).join(" "))
}

pub type SortKey = (Text, Text)

// Sorts from A to Z, ignoring case. Taking the accents apart keeps "É" from coming after "Z".
pub fn sort_key(name: Str) -> SortKey {
  claim result.1 == as_read(name)

  key = as_read(name)
  (unicode.nfd(key), key)
}

// These break a line, or change the direction of whatever follows them.
fn is_disruptive(char: Char) -> Bool {
  unicode.category(char) is :control | :line_separator | :paragraph_separator
    or char is '\u{202a}'..='\u{202e}' | '\u{2066}'..='\u{2069}'
}

// A plain name can be seen, and leaves the text around it alone.
fn is_plain(name: Str) -> Bool {
  name.chars.any(char => not char.is_space() and not unicode.is_default_ignorable(char))
    and not name.chars.any(is_disruptive)
}

pub type PlainName = Name where is_plain(it)

// A tab or a line break becomes a space, and other disruptive characters are dropped. This is none
// if what's left is too long, or can't be seen.
pub fn made_plain(text: Str) -> PlainName? {
  var kept = ""
  for char in text.chars {
    if not is_disruptive(char) { kept.push_char(char) } else if char.is_space() { kept.push(' ') }
  }

  PlainName.of(unicode.trim(kept))
}

pub fn has_plain_names(services: [Service]) -> Bool { services.all(it => is_plain(it.name)) }

pub fn has_distinct_names(services: [Service]) -> Bool {
  claim result == services.all_distinct(service => as_read(service.name))

  Set.of(services.map(service => as_read(service.name))).size == services.size
}

// Makes each name plain, and different from the others. A second "Api" becomes "Api 2", or "Api 3"
// if some service is already called that.
pub fn named_apart(services: [Service]) -> List<Service> {
  claim result.all_distinct(service => as_read(service.name))
  claim has_plain_names(result)
  claim result.size == services.size and every at in 0..services.size {
    result[at] == Service { ..services[at], name: result[at].name }
  }

  claim if has_distinct_names(services) and has_plain_names(services) { result == services }

  given = Set.of(services.map(service => as_read(service.name)))
  if given.size == services.size and has_plain_names(services) { return services }

  var kept = List<Service>(), taken = Set<Text>()
  for service in services {
    invariant every other in kept { taken.has(as_read(other.name)) and is_plain(other.name) }

    own = as_read(service.name)
    stem = made_plain(service.name) else numbered("Service", kept.size + 1)
    var name = copy stem, number = 1
    while taken.has(as_read(name)) or (as_read(name) != own and given.has(as_read(name))) {
      number += 1
      name = numbered(stem, number)
    }

    _ = taken.add(as_read(name))
    kept.push(Service { ..service, name })
  }

  kept
}

pub fn numbered(name: Str, number: Int) -> PlainName {
  ending = " {number}"
  name.first_chars(max_name_length - ending.size) + ending
}
