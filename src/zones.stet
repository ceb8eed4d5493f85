// The time zones that a customer can be in.
import text_search
import tzdata
import server/backend { User }

const most_shown = 30

// No zone's name is near this long, and a search takes time for each of its letters and each zone.
const longest_search = 100

export query matching(_: User, search: Text) -> List<Text> {
  if search.char_count() > longest_search { return [] }

  words = search.replace("_", " ")
  var names = tzdata.names()
    .filter(name => is_a_place(name) and text_search.contains(name.replace("_", " "), words))
  names.truncate(most_shown)
  names
}

// The other names mislead. EST has no summer time, and Etc/GMT+5 is five hours behind.
fn is_a_place(name: Str) -> Bool {
  name == "UTC" or (name.has('/') and not name.starts_with("Etc/"))
}

expect tzdata.names().all(name => name.char_count() <= longest_search)
