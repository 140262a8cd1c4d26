// Where every seed is, laid out as the sum that it always makes.
import ../rules/desert { Tally }

pub view Ledger(tally: Tally) {
  <dl class="panel ledger" aria-label="Where the seeds are">
    <Entry label="on the ground" seeds={tally.on_ground}/>
    <Entry label="carried" seeds={tally.carried}/>
    <Entry label="stored" seeds={tally.stored}/>
    <Entry label="eaten" seeds={tally.eaten}/>
    <Entry label="sprouted" seeds={tally.sprouted}/>
    <Entry label="seeds supplied" seeds={tally.supplied}/>
  </dl>
}

view Entry(label: Str, seeds: Int) {
  <div><dt>{label}</dt><dd>{seeds.with_commas()}</dd></div>
}
