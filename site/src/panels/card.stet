// The followed ant's card: what she's doing now, and her diary.
import widgets/tabs
import ../play
import ../report { Dab, Followed, Visit }
import ../rules/forager { ration }
import ../watching/doing { Doing }
import ./count_chart { CountChart }
import ./diary { Entries, Journal }
import ./figures { count_of, in_rations, nest_label }
import ./inspector { Close, Inspector, Nest }

// style.css lists this with its own layouts. It's chosen here because it changes the markup.
const roomy = "(width >= 62.5em) and (height >= 42.5em)"

table Leaf | label: Str {
  now      | "Now"
  diary    | "Diary"
  nest     | "Her nest"
}

// A large window has her card on one side and her nest on the other. A smaller one shows a part at
// a time, to leave room to see her.
pub view Card(her: Followed, visit: Visit, painted: [Dab]) {
  var is_roomy = Window.matches_media(roomy)
  var leaf = Leaf.now

  task fit_window {
    loop {
      await Window.wait_for(["resize"])
      @is_roomy = Window.matches_media(roomy)
    }
  }

  (name, color) = (her.ant.name(), her.ant.color)

  <section
    class="panel ant paint-{color.name}"
    class.compact={not @is_roomy}
    aria-label="The ant that you're following"
  >
    <header>
      <i class="dab"></i>
      <h2>
        "Ant {name.number} "<small>"of {visit.species.label} {nest_label(visit.nest)}"</small>
      </h2>
      <button class="ghost small" on.click={play.ask(:wash_off(name))}>"Wash off"</button>
      if not @is_roomy { <Close/> }
    </header>
    if @is_roomy {
      <Now her={her}/>
      <div
        class="leaf"
        tabindex="0"
        role="group"
        aria-label="Her diary"
        on.keydown={keep_arrows(event)}
      >
        <Journal diary={her.ant.watch.diary}/>
      </div>
    } else {
      <tabs.Tabs
        id="ant"
        aria-label="About her"
        items={Leaf.all}
        selected={@leaf}
        on.select={@leaf = value}
        on.keydown={keep_arrows(event)}
      >
        view label(tab) { {tab.label} }
      </tabs.Tabs>
      <tabs.Panel id="ant" class="leaf" on.keydown={keep_arrows(event)}>
        match @leaf {
          :now => {
            entries = her.ant.watch.diary.entries
            <Now her={her}/>
            <Entries entries={entries[max(entries.size - 3, 0)..]}/>
          }
          :diary => <Journal diary={her.ant.watch.diary}/>
          :nest => <Nest visit={visit} painted={painted}/>
        }
      </tabs.Panel>
    }
  </section>
  if @is_roomy { <Inspector visit={visit} painted={painted}/> }
}

// Here the arrows scroll or choose a tab. If they panned too, they'd close the card.
fn keep_arrows(event: KeyEvent) {
  if event.key.starts_with("Arrow") { event.stop_propagation() }
}

view Now(her: Followed) {
  <div class="now">
    <p class="doing">{sentence(her.doing)}</p>
    match her.doing {
      :below_ground(_) => {}
      :in_doorway(ant) => {
        <CountChart
          readings={her.ant.watch.readings}
          threshold={ant.threshold}
          caption="Her last 20 seconds. She leaves at the line."
        />
      }
      :outside(_, water) => {
        <figure>
          <div class="water"><span style.width="{F64(water) * 100 / ration}%"></span></div>
          <figcaption>"Her water: {in_rations(water)} of a ration."</figcaption>
        </figure>
        if her.ant.watch.departure is some(left) {
          <CountChart
            readings={left.readings}
            threshold={left.threshold}
            caption="Her chart as it stood when she left."
          />
        }
      }
    }
  </div>
}

fn sentence(doing: Doing) -> Text {
  match doing {
    :below_ground(0) => "She's below ground, and is next to step up to the doorway."
    :below_ground(ahead) =>
      "She's below ground. {ahead.with_noun("sister", "sisters")} would step up before her."
    :in_doorway(ant) if ant.count >= ant.threshold =>
      "She's ready to leave, and is waiting for a ration of water."
    :in_doorway(ant) => "She's waiting in the doorway, at {count_of(ant.count, ant.threshold)}."
    :outside(chore, _) => chore.sentence
  }
}

expect sentence(:below_ground(1)) == "She's below ground. 1 sister would step up before her."
