// The lower part of a child's card: checking a name, and the day's notes.
import locale
import ../../src/gate { GateCard }
import ../../src/gate_notes { ShownNote }
import ../../src/names { Name }
import ./parts { Field, NameField }

pub view NameCheck(card: GateCard) {
  var typed = ""
  var checked_name: Name? = none

  fn check(name: Name) { @checked_name = name }

  <h3>"Someone else is asking"</h3>
  <form class="inline-form" data-never-store="" on.submit={check(form)}>
    <NameField label="Their name" name={edit @typed} suggestions={refused_names(card)}/>
    <button>"Check"</button>
  </form>
  if @checked_name is some(name) and name == @typed {
    <NameAnswer card={card} name={name} on.recorded={@typed = ""}/>
  }
}

fn refused_names(card: GateCard) -> List<Text> {
  Set.of(card.refused.map(it => it.contact.name) + card.bars.map(bar => Text(bar.name))).keys()
}

view NameAnswer(card: GateCard, name: Name, on.recorded) {
  live answer = Server.gate_notes.check_name(card.shown, name)

  if @answer is some(answer) {
    if answer.is_allowed {
      <p class="alert success" role="status">"{name} is on today's list. {answer.reason}."</p>
    } else {
      <p class="alert danger" role="status">"{name} may not take {card.name}. {answer.reason}"</p>
      <button
        class="danger"
        on.click={
          await Server.gate_notes.turn_away(card.shown, name)
          await on.recorded()
        }
      >
        "Record that they were turned away"
      </button>
    }
  }
}

pub view Notes(card: GateCard, notes: List<ShownNote>) {
  <h3>"Today's notes"</h3>
  if not notes.is_empty() {
    <ul class="list notes">
      for i, note in notes key i {
        <li>
          <div><p>{note.text}</p><small>"{locale.time(note.time)} · {note.staff}"</small></div>
        </li>
      }
    </ul>
  }
  <form
    class="inline-form"
    data-never-store=""
    on.submit={
      await Server.gate_notes.add(card.shown, form)
      form.reset()
    }
  >
    <Field label="Note for the office" name="text" autocomplete="off"/>
    <button>"Add note"</button>
  </form>
}
