// The office bars adults from collecting a child, and clears those whom a bar stops by mistake.
import calls { Seen }
import server/backend { Staff, Tx }
import ./access
import ./names { Name }
import ./pickup
import ./records { Bar, Remark }
import ./state { State }

pub data BarDetails { key name: Name, instruction: Remark = "" }

fn shown(bar: Bar) -> BarDetails { BarDetails { name: bar.name, instruction: bar.instruction } }

// `matches` has the listed adults whom the bar stops, so that the office notices a misspelling.
pub data ListedBar { bar: BarDetails, cleared: List<Name>, matches: List<Text> }
pub data BarList { bars: List<ListedBar>, listed_names: List<Text> }

export query list(staff: Staff, db: State, child_id: Text) -> BarList {
  who = access.office(db, staff)
  child = access.child(db, who, child_id)
  var listed_names = List<Text>()
  for id in child.custody.households() {
    for adult in access.household(db, who, id).adults {
      if not listed_names.has(adult.name) { listed_names.push(adult.name) }
    }
  }

  bars = child.bars.map(bar => ListedBar {
    bar: shown(bar),
    cleared: bar.cleared,
    matches: listed_names.filter(name => pickup.stops(bar, name)),
  })

  BarList { bars, listed_names }
}

export mutation add(staff: Staff, edit db: State, child_id: Text, bar: BarDetails) {
  var child = access.child(db, access.office(db, staff), child_id)
  name = names.trimmed(bar.name)
  if child.bars.any(other => other.name == name) {
    fail calls.invalid("{name} is already barred.", field: "name")
  }

  child.bars.push(Bar { name, instruction: bar.instruction })
  db.children.put(child_id, child)
}

export mutation lift(staff: Staff, edit db: State, child_id: Text, seen: Seen<BarDetails>) {
  var child = access.child(db, access.office(db, staff), child_id)
  at = child.bars.find_where(bar => bar.name == seen.value.name) else return
  seen.check_unchanged(shown(child.bars.remove(at)))
  db.children.put(child_id, child)
}

export mutation clear_name(
  staff: Staff,
  edit db: State,
  edit tx: Tx,
  child_id: Text,
  seen: Seen<BarDetails>,
  name: Name,
) {
  var child = access.child(db, access.office(db, staff), child_id)
  at = child.bars.find_where(bar => bar.name == seen.value.name)
    else fail calls.not_found("That bar has been lifted.")
  edit bar = child.bars[at]
  seen.check_unchanged(shown(bar))

  cleared = names.trimmed(name)
  if names.are_same(bar.name, cleared) {
    fail calls.invalid("That's the bar's own name, so it can't be cleared.", field: "name")
  }

  access.check_may_clear(db, tx.user_id, cleared)
  if bar.has_cleared(cleared) { return }
  bar.cleared.push(cleared)
  db.children.put(child_id, child)
}

// This needs no `Seen`, since it only makes a bar stop more people.
export mutation take_back(
  staff: Staff,
  edit db: State,
  child_id: Text,
  bar_name: Name,
  name: Name,
) {
  var child = access.child(db, access.office(db, staff), child_id)
  at = child.bars.find_where(bar => bar.name == bar_name) else return
  child.bars[at].cleared.retain(cleared => not names.are_same(cleared, name))
  db.children.put(child_id, child)
}
