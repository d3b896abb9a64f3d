// The office bars adults from collecting a child.
import calls { Seen }
import server/backend { Staff }
import ./access
import ./names { Name }
import ./records { Bar, Remark }
import ./state { State }

pub data BarDetails { key name: Name, instruction: Remark = "" }

pub fn shown(bar: Bar) -> BarDetails { BarDetails { name: bar.name, instruction: bar.instruction } }

// `matches` has the listed adults whom the bar stops, so that the office notices a misspelling.
pub data ListedBar { bar: BarDetails, matches: List<Text> }
pub data BarList { bars: List<ListedBar>, listed_names: List<Text> }

export query list(staff: Staff, db: State, child_id: Text) -> BarList {
  who = access.office(db, staff)
  child = access.child(db, who, child_id)
  var listed_names = List<Text>()
  for id in child.custody.households() {
    for adult in access.household(db, who, id).adults {
      if not listed_names.has(adult.name) { listed_names.push(adult.name) }
    }
  }

  bars = child.bars.map(bar => ListedBar {
    bar: shown(bar),
    matches: listed_names.filter(name => names.may_be_same_person(bar.name, name)),
  })

  BarList { bars, listed_names }
}

export mutation add(staff: Staff, edit db: State, child_id: Text, bar: BarDetails) {
  var child = access.child(db, access.office(db, staff), child_id)
  name = names.trimmed(bar.name)
  if child.bars.any(other => other.name == name) {
    fail calls.invalid("{name} is already barred.", field: "name")
  }

  child.bars.push(Bar { name, instruction: bar.instruction })
  db.children.put(child_id, child)
}

export mutation lift(staff: Staff, edit db: State, child_id: Text, seen: Seen<BarDetails>) {
  var child = access.child(db, access.office(db, staff), child_id)
  at = child.bars.find_where(bar => bar.name == seen.value.name) else return
  seen.check_unchanged(shown(child.bars.remove(at)))
  db.children.put(child_id, child)
}
