// The notebook beside the picture: how daring each colony is, what it's ordered and what it gains,
// who's robbing and spying on whom, and where the nectar is.
import ../report { ColonyReport, NectarReport, Report }
import ../rules/colony { Colony }
import ../rules/marking { longest_trail }
import ../world { history_length }
import ./session
import ./wording { leaves }

pub view Notebook(report: Report) {
  <section>
    <h2>"How far they dare mark"</h2>
    <ul class="colonies">
      for row in report.colonies { <ColonyRow row={row}/> }
    </ul>
    <History history={report.history}/>
  </section>
  <section>
    <h2>"Who's robbing whom"</h2>
    <Raids colonies={report.colonies}/>
  </section>
  <section>
    <h2>"Spies following spies"</h2>
    <Chain chain={report.chain}/>
  </section>
  <section>
    <h2>"Where the nectar is"</h2>
    <Nectar nectar={report.nectar}/>
  </section>
}

pub view Name(colony: Colony) {
  <b class="name {colony.name}">{colony.title}</b>
}

view ColonyRow(row: ColonyReport) {
  live order = session.settings.orders[Int(row.colony)]

  <li class={row.colony.name}>
    <div class="line">
      <span><Name colony={row.colony}/> <small>" {row.colony.temper}"</small></span>
      <span><small>"dares "</small><span class="length">{leaves(row.daring)}</span></span>
    </div>
    <div class="beads" aria-hidden="true">
      for k in 0..longest_trail {
        <i class.lit={k < row.daring} class.ordered={k < (@order else 0)}></i>
      }
    </div>
    <div class="line order">
      <label>
        <small>"Order"</small>
        <select
          aria-label="Order for {row.colony.title}"
          value={@order}
          on.change={session.give_order(row.colony, value)}
        >
          <option value="">"Left to choose"</option>
          for length in 0..=longest_trail { <option value="{length}">{leaves(length)}</option> }
        </select>
      </label>
      <small>
        <span>
          <b class="gain">{signed(row.gain)}</b> {
            if row.gain.abs() == 1 { " drop" } else { " drops" }
          }
        </span> <span>"last minute"</span>
      </small>
    </div>
    <small class="census">
      "{row.flying} flying · {row.spying} spying · {row.store.with_commas()} drops stored"
    </small>
  </li>
}

fn signed(drops: Int) -> Text {
  sign = if drops > 0 { "+" } else if drops < 0 { "−" } else { "" }
  "{sign}{drops.abs().with_commas()}"
}

expect [1200, 0, -35].map(signed) == ["+1,200", "0", "−35"]

// Each colony's daring over the last few minutes, with the newest at the right.
view History(history: [List<F32>]) {
  <div class="chart">
    <small class="scale">
      <span>{leaves(longest_trail)}</span><span>"{longest_trail / 2}"</span><span>"0"</span>
    </small>
    <svg
      class="history"
      viewBox="0 0 {history_length - 1} {longest_trail}"
      preserveAspectRatio="none"
      role="img"
      aria-label="How many leaves each colony has dared mark over the last four minutes"
    >
      <line x1="0" x2="{history_length - 1}" y1="{longest_trail / 2}" y2="{longest_trail / 2}"/>
      for k, colony in Colony.all key k {
        <polyline class={colony.name} points={curve(history, k)}/>
      }
    </svg>
    <small class="line" aria-hidden="true"><span>"4 minutes ago"</span><span>"now"</span></small>
  </div>
}

fn curve(history: [List<F32>], colony: Int) -> Text {
  start = history_length - history.size
  List
    .filled_by(
      history.size,
      k => "{start + k},{(F32(longest_trail) - history[k][colony]).to_fixed(1)}",
    )
    .join(" ")
}

view Raids(colonies: [ColonyReport]) {
  <ul class="raids">
    if colonies.all(row => row.robbers.sum() == 0) { <li>"No robbers are out, for now."</li> }
    for row in colonies {
      for k, victim in Colony.all key k {
        if row.robbers[k] == 0 { continue }
        <li>
          <Name colony={row.colony}/> " are robbing " <Name colony={victim}/>
          <small>" · {row.robbers[k].with_noun("bee", "bees")}"</small>
        </li>
      }
    }
  </ul>
}

view Chain(chain: [Colony]) {
  <p class="chain">
    if chain.size < 2 {
      "No trail in the canopy is a stolen one, for now."
    } else {
      <Name colony={chain[0]}/> " laid a trail."
      for k in 1..chain.size {
        " " <Name colony={chain[k]}/>
        if k == 1 {
          " followed it, and laid their own."
        } else {
          " followed that, and laid theirs."
        }
      }
    }
  </p>
}

view Nectar(nectar: NectarReport) {
  <dl class="nectar">
    <div><dt>"Flowers"</dt><dd>{nectar.in_flowers.with_commas()}</dd></div>
    <div><dt>"Bees"</dt><dd>{nectar.in_bees.with_commas()}</dd></div>
    <div><dt>"Nests"</dt><dd>{nectar.in_nests.with_commas()}</dd></div>
    <div><dt>"Spent"</dt><dd>{nectar.spent.with_commas()}</dd></div>
  </dl>
  <small class="total">
    "That's all {nectar.secreted.with_commas()} drops that have ever bloomed."
  </small>
}
