// The teacher's list for today. It's a layout, so it stays as it is while a child's card is open.
import icons { Icon }
import locale
import text_search
import widgets/tabs
import ../../src/account
import ../../src/gate { GateChild, Status }
import ./home_screen { GettingStarted }
import ./layout { Shell }

table Group | label: Str  | when_empty: Str {
  waiting   | "Waiting"   | "Nobody is waiting."
  collected | "Gone home" | "Nobody has gone home yet."
  absent    | "Absent"    | "Nobody is marked absent."
}

table group_of(status: Status) -> Group {
  :waiting      => :waiting
  :collected(_) => :collected
  :absent       => :absent
}

pub view GateLayout(children: view()) in Shell {
  live list = await Server.gate.list()
  live me = await Server.account.me()
  var chosen_class = ""
  var search = ""
  live class_names = classes_of(@list.children)

  // If the chosen class has gone, the list shows everyone.
  live class_name = @class_names.first_where(name => is_same_class(name, @chosen_class)) else ""
  live in_class = by_name(
    @list.children.filter(
      child => @class_name == "" or is_same_class(child.class_name, @class_name)
    )
  )

  <title>"At the gate"</title>
  <header>
    <hgroup>
      <h1>"At the gate"</h1>
      if @list.today is some(today) { <p>{locale.date(today, :full)}</p> }
    </hgroup>
    <Progress everyone={@in_class}/>
  </header>
  if @list.today is none {
    <NoTimeZone works_in_office={@me.works_in_office}/>
  } else if @list.children.is_empty() and @me.works_in_office {
    <GettingStarted/>
  } else if @list.children.is_empty() {
    <p class="empty">"Children are listed here once the office has added them."</p>
  } else {
    <div class="gate-filters">
      <input
        type="search"
        aria-label="Search"
        placeholder="Child's or adult's name"
        data-never-store=""
        value={edit @search}
      />
      <select aria-label="Class" value={@class_name} on.change={@chosen_class = value}>
        <option value="">"All classes"</option>
        for name in @class_names { <option value={name}>{name}</option> }
      </select>
    </div>
    if @search.is_blank() {
      <Groups everyone={@in_class}/>
    } else {
      // This looks in every class, since an adult may have come for a brother or a sister too.
      <Tiles
        shown={by_name(@list.children.filter(child => is_found(child, @search.trim())))}
        search={@search.trim()}
        when_empty="No child or listed adult has that name."
      />
    }
  }
  if @me.is_guardian and @list.today is not none {
    <p class="alert">
      "Children in your own family aren't listed or counted here. A colleague hands them over."
    </p>
  }
  if @list.has_a_guardians_name {
    <p class="alert warning">
      "A guardian has your name, so some children aren't listed or counted here. A colleague hands them over."
    </p>
  }
  if @list.is_named_in_a_bar {
    <p class="alert warning">
      "A bar matches your name, so some children aren't listed or counted here. A colleague hands them over."
    </p>
  }
  children()
}

view GateScreen() at "/gate" in GateLayout {}

view NoTimeZone(works_in_office: Bool) {
  <p class="alert warning">
    <span>
      "The gate is closed until the school has a time zone, which decides what today is. "
      if works_in_office {
        <a href="/school">"Set the time zone"</a>
      } else {
        "Ask the office to set it."
      }
    </span>
  </p>
  if works_in_office { <GettingStarted/> }
}

// The office types each child's class by hand.
fn is_same_class(name: Str, other: Str) -> Bool {
  text_search.fold(name).replace(" ", "") == text_search.fold(other).replace(" ", "")
}

fn classes_of(everyone: [GateChild]) -> List<Text> {
  var classes = List<Text>()
  for name in Set.of(everyone.map(child => child.class_name)).keys().sorted() {
    if not classes.any(other => is_same_class(other, name)) { classes.push(name) }
  }

  classes
}

fn by_name(take everyone: List<GateChild>) -> List<GateChild> {
  locale.sort_by(edit everyone, child => child.name)
  everyone
}

fn is_found(child: GateChild, search: Str) -> Bool {
  text_search.contains(child.name, search)
    or (child.allowed + child.refused).any(name => text_search.contains(name, search))
}

view Progress(everyone: List<GateChild>) {
  live gone = everyone.count(child => child.status is :collected(_))
  live present = @gone + everyone.count(child => child.status is :waiting)

  if @present > 0 {
    <label class="gate-progress">
      "{@gone} of {@present} gone home"
      <progress value="{@gone}" max="{@present}"></progress>
    </label>
  }
}

view Groups(everyone: List<GateChild>) {
  var chosen = Group.waiting

  <div>
    <tabs.Tabs
      id="groups"
      aria-label="Groups"
      items={Group.all}
      selected={@chosen}
      on.select={@chosen = value}
    >
      view label(group) {
        "{group.label} ({everyone.count(child => group_of(child.status) == group)})"
      }
    </tabs.Tabs>
    <tabs.Panel id="groups">
      <Tiles
        shown={everyone.filter(child => group_of(child.status) == @chosen)}
        when_empty={@chosen.when_empty}
      />
    </tabs.Panel>
  </div>
}

view Tiles(shown: List<GateChild>, when_empty: Str, search: Str = "") {
  if shown.is_empty() { <p class="empty">{when_empty}</p> }
  <ul class="tiles">
    for child in shown { <li><Tile child={child} search={search}/></li> }
  </ul>
}

view Tile(child: GateChild, search: Str) {
  // Finding a child by an adult's name mustn't look like permission.
  live refused =
    child.refused.filter(name => not search.is_empty() and text_search.contains(name, search))

  <a class="card tile" href="/gate/{child.id}">
    <div class="row">
      <h2>{child.name}</h2>
      <small class="muted">{child.class_name}</small>
      if child.has_bars {
        <span class="badge danger end"><Icon name={icons.shield_alert}/>"Bar"</span>
      }
    </div>
    match child.status {
      :collected(collection) => <p class="success">
        "Left at {locale.time(collection.time)} with {collection.collector}"
      </p>
      :absent => <p class="muted">"Absent today"</p>
      :waiting if child.allowed.is_empty() => <p class="danger">"Nobody may collect today"</p>
      :waiting => <p>{locale.list(child.allowed, :disjunction)}</p>
    }
    if not @refused.is_empty() {
      <strong class="danger">"{locale.list(@refused)} may not collect"</strong>
    }
  </a>
}
