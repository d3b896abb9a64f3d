// One child at the gate: who may take them, who may not and why, and the handover itself.
import icons { Icon }
import locale
import router
import widgets/dialog
import widgets/toasts
import ../../src/gate { Candidate, GateBar, GateCard }
import ../../src/gate_notes
import ../../src/handovers
import ./contact_forms { ContactLine }
import ./gate_note_forms { NameCheck, Notes }
import ./gate_screen { GateLayout }

view GateCardScreen(id: Text) at "/gate/{id}" in GateLayout {
  live card = await Server.gate.card(id)
  live notes = await Server.gate_notes.today(id)

  <title>{@card.name}</title>
  <dialog.Sheet side={:right} class="gate-card" aria-label={@card.name} on.close={close()}>
    <div class="stack">
      <header>
        <hgroup>
          <h2>{@card.name}</h2><p>"{@card.class_name} · today with {@card.household}"</p>
        </hgroup>
        <button class="ghost icon" aria-label="Close" on.click={close()}>
          <Icon name={icons.x}/>
        </button>
      </header>
      for bar in @card.bars { <BarWarning bar={bar}/> }
      match @card.status {
        :waiting => {
          <Candidates card={@card}/>
          <button
            on.click={
              await Server.handovers.mark_absent(@card.shown)
              close()
            }
          >
            "Mark absent today"
          </button>
        }
        :absent => {
          <p class="alert">"{@card.name} is marked absent today."</p>
          <button on.click={await Server.handovers.mark_present(@card.shown)}>
            "Mark present"
          </button>
        }
        :collected(collection) => {
          <p class="alert success">
            "Left at {locale.time(collection.time)} with {collection.collector}. Handed over by {collection.staff}."
          </p>
        }
      }
      <NameCheck card={@card}/>
      <Notes card={@card} notes={@notes}/>
    </div>
  </dialog.Sheet>
}

fn close() { router.return_to("/gate") }

view BarWarning(bar: GateBar) {
  <div class="bar-warning">
    <Icon name={icons.shield_alert}/>
    <div>
      <strong>"Never release to {bar.name}"</strong>
      <p>{bar.instruction}</p>
      if not bar.cleared.is_empty() {
        <p class="cleared">
          "The office says this bar doesn't apply to {locale.list(bar.cleared, :disjunction)}."
        </p>
      }
    </div>
  </div>
}

view Candidates(card: GateCard) {
  fn hand_over(candidate: Candidate) {
    (shown, child, adult) = (copy card.shown, copy card.name, candidate.contact.name)
    detail = "Check who they are first. This can't be undone."
    if await dialog.confirm("Is {child} leaving with {adult}?", detail, accept: "Yes, hand over") {
      await Server.handovers.release(shown, candidate.adult)
      toasts.show("{child} has gone home with {adult}.", kind: :success)
      close()
    }
  }

  <h3>"May collect today"</h3>
  if card.allowed.is_empty() {
    <p class="alert danger">"Nobody. Keep {card.name} at school, and call the office."</p>
  }
  <ul class="candidates allowed">
    for candidate in card.allowed key candidate.adult {
      <li>
        <ContactLine contact={candidate.contact}>
          <span class="reason">{candidate.reason}</span>
        </ContactLine>
        <button
          class="primary"
          aria-label="Hand over to {candidate.contact.name}"
          on.click={await hand_over(candidate)}
        >
          "Hand over"
        </button>
      </li>
    }
  </ul>
  if not card.refused.is_empty() {
    <h3>"May not collect today"</h3>
    <ul class="candidates refused">
      for candidate in card.refused key candidate.adult {
        <li>
          <ContactLine contact={candidate.contact}>
            <span class="reason">{candidate.reason}</span>
          </ContactLine>
        </li>
      }
    </ul>
  }
}
