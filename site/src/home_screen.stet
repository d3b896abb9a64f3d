// Sends each person on to the screen that they need most.
import router
import ../../src/account
import ./layout { Shell }

view Home() at "/" in Shell {
  live me = await Server.account.me()

  task move_on {
    restart on @me

    if @me.works_at_gate {
      router.replace("/gate")
    } else if @me.is_guardian {
      router.replace("/family")
    }
  }

  <h1>"Welcome, {@me.name}"</h1>
  if not @me.works_at_gate and not @me.is_guardian {
    <p class="empty">"The school office hasn't added you to a household."</p>
  }
}

// What the gate shows until the school has a time zone and a child.
pub view GettingStarted() {
  <section class="card stack short-form">
    <h2>"Getting started"</h2>
    <ol class="steps">
      <li><a href="/school">"Name the school"</a>", and choose its time zone."</li>
      <li>
        <a href="/households">"Add the households"</a>
        " and their guardians, who then add their own helpers."
      </li>
      <li>
        <a href="/children">"Add the children"</a>
        ", with whose weeks are whose and anyone who is barred."
      </li>
      <li><a href="/school/accounts">"Invite the teachers"</a>" who stand at the gate."</li>
    </ol>
  </section>
}
