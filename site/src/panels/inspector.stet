// A look into one nest: each waiting ant's count against her threshold, and the traffic it makes.
import icons { Icon }
import ../play
import ../report { Dab, Visit }
import ../rules/colony { population }
import ../rules/door { Ant }
import ../watching/paints { Name }
import ./bar_press
import ./figures { count_of, nest_label, tallest_count }
import ./traffic_chart { TrafficChart }

pub view Inspector(visit: Visit, painted: [Dab]) {
  <section class="panel inspector" aria-label="The nest that you're visiting">
    <header>
      <h2>"{visit.species.label} {nest_label(visit.nest)}"</h2>
      <button
        class="icon ghost small"
        aria-label="Previous nest"
        on.click={play.ask(:visit_next(-1))}
      >
        <Icon name={icons.chevron_left}/>
      </button>
      <button class="icon ghost small" aria-label="Next nest" on.click={play.ask(:visit_next(1))}>
        <Icon name={icons.chevron_right}/>
      </button>
      <Close/>
    </header>
    <Nest visit={visit} painted={painted}/>
  </section>
}

pub view Close() {
  <button class="icon ghost small" aria-label="Close" on.click={play.ask(:leave_nest)}>
    <Icon name={icons.x}/>
  </button>
}

pub view Nest(visit: Visit, painted: [Dab]) {
  <div class="nest">
    <p class="mood">{visit.mood.sentence}</p>
    <figure>
      <ol class="doorway">
        for place, ant in visit.doorway key place {
          <Count nest={visit.nest} ant={ant} painted={painted}/>
        }
        if visit.doorway.is_empty() { <p>"Everyone is outside."</p> }
      </ol>
      <figcaption>
        "Each waiting ant's meetings. She leaves at her line. Choose one to follow her."
      </figcaption>
    </figure>
    <TrafficChart samples={visit.traffic}/>
    <dl>
      <div><dt>"Outside"</dt><dd>"{visit.outside} of {population}"</dd></div>
      <div><dt>"Seeds stored"</dt><dd>{visit.stored.with_commas()}</dd></div>
      <div><dt>"Water for"</dt><dd>{visit.rations.with_noun("trip", "trips")}</dd></div>
    </dl>
  </div>
}

view Count(nest: Size, ant: Ant, painted: [Dab]) {
  name = Name { nest, number: ant.number }
  color = painted.first_where(dab => dab.name == name)?.color

  <li class="paint-{color?.name else "none"}">
    // A click that no pointer made is the keyboard's.
    <button
      class="plain"
      on.pointerdown={bar_press.begin(name, event)}
      on.click={if event.click_count == 0 { play.ask(:follow(name)) }}
    >
      <span class="bar" style.height="{percent(ant.count)}%"></span>
      <span class="line" style.bottom="{percent(ant.threshold)}%"></span>
      <span class="sr-only">"Follow ant "</span>
      <span class="tag">"{ant.number}"</span>
      <span class="sr-only">" at {count_of(ant.count, ant.threshold)}"</span>
    </button>
  </li>
}

fn percent(count: Int) -> Int { min(count * 100 / tallest_count, 100) }

expect percent(1100) == 50 and percent(9000) == 100
