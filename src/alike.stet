// The other flags that one answer can cover, which a flag's form lists under "Same answer for".
import ./records { Flag, FlagKey, max_alike }
import ./state { State, Viewer }

pub data AlikeFlag { key number: Int, name: Text, news: Text? }

// Gives the first of those that are like this flag and are in the viewer's queue, if it is too.
pub fn list(db: State, viewer: Viewer, key: FlagKey, flag: Flag) -> List<AlikeFlag> {
  if not db.is_in_queue(viewer, key, flag) { return [] }
  var found = List<AlikeFlag>()
  for other_key in db.flags_like(viewer, key, flag) {
    if found.size == max_alike { break }
    other = db.flag(viewer, other_key)
    if db.is_in_queue(viewer, other_key, other) {
      found.push(AlikeFlag {
        number: other_key.1,
        name: other.finding.name,
        news: db.news(other_key, other),
      })
    }
  }

  found
}
