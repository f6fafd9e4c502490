// The panel beside the sheet, which says what follows from the entries and why.
import ../desk
import ../rules/chain { explain, explain_clash }
import ../rules/range { Range }
import ../rules/shape { Quantity }
import ../viewing
import ../wording
import ./focus { focus_picked }
import ./steps { Chip, Statement, Steps }

live verdict = desk.outcome.verdict
live open_count = desk.shape.ranks().count(rank => desk.solution.range(rank).only() is none)

pub view Findings() {
  <aside
    id="findings"
    class="findings"
    aria-label="Findings"
    tabindex="-1"
    on.keydown.escape={focus_picked()}
  >
    if @verdict is :contradiction {
      <Contradiction/>
    } else {
      <Summary/>
      if viewing.picked is some(quantity) {
        <Why quantity={quantity}/>
      } else if @verdict is :these_must_act(ranks) and ranks.first() is some(quantity) {
        <Why quantity={quantity}/>
      }
    }
  </aside>
}

view Summary() {
  <section class="paper summary">
    <div role="status">
      <h2>
        match @verdict {
          :these_must_act(ranks) => "{ranks.size.with_noun("arrow", "arrows")} must act"
          :some_must_act(_, _) => "Some arrow must act"
          :none_has_to_act => "No arrow has to act"
          :none_is_known => "No arrow is known to act"
          :contradiction => {}
        }
      </h2>
    </div>
    if desk.outcome.degenerates_at is some(pages) { <Degeneration pages={pages}/> }
    if @verdict is :these_must_act(ranks) {
      <div class="chips acting">
        for rank in ranks key rank.order() {
          <Chip quantity={rank} range={desk.solution.range(rank)}/>
        }
      </div>
    } else if @verdict is :some_must_act(entries, rests_on_fibration) {
      <p>
        if rests_on_fibration { "This rests on Fibration. " }
        if desk.solution.ledger.is_exact() {
          "Your entries don't settle which."
        } else {
          "It isn't known which."
        }
        " If no arrow acted, these couldn't all hold:"
      </p>
      <Entries entries={entries}/>
    }
    if not desk.solution.ledger.is_exact() {
      <p class="caveat">
        "While the first page has open cells, ranges may be too wide, and a contradiction may be missed."
      </p>
    }
    <p>
      if @open_count == 0 {
        "Every rank is settled."
      } else {
        "{@open_count.with_noun("rank is", "ranks are")} still open."
      }
      " Pick any cell, arrow or total to type in it, or to see why it's what it is."
      <span class="wide-only">" Shift+Enter comes here from a field, and Escape goes back."</span>
    </p>
  </section>
}

view Degeneration(pages: Range) {
  <p class="degeneration">
    if pages.only() is some(page) {
      <button class="link" on.click={viewing.open_page(page)}>"Degenerates at page {page}"</button>
    } else if pages.high is some(latest) {
      "Degenerates somewhere from page {pages.low} to page {latest}"
    } else {
      "Degenerates no sooner than page {pages.low}, if at all"
    }
  </p>
}

view Entries(entries: [Quantity]) {
  <div class="chips">
    for entry in entries key entry.order() {
      <Chip quantity={entry} range={desk.sheet.entries[entry]}/>
    }
  </div>
}

fn description(quantity: Quantity) -> Text {
  match quantity {
    :dimension(cell) =>
      "The dimension of {wording.place(cell)} on page {wording.page_name(desk.shape, cell.page)}."
    :rank(cell) => "The rank of the arrow from {wording.place(cell)} to {wording.place(cell.target())} on page {cell.page}."
    :total(n) => "The total that survives on the diagonal p + q = {n}."
    :beyond(n) => "What survives beyond the edge on the diagonal p + q = {n}."
  }
}

fn note_on(quantity: Quantity) -> Str {
  match quantity {
    :dimension(cell) if desk.sheet.is_fibration and cell.page == desk.shape.first_page => match (
      cell.p,
      cell.q,
    ) {
      (0, 0) => " It's in both the base and the fibre."
      (_, 0) => " It's in the base."
      (0, _) => " It's in the fibre."
      else => ""
    }
    :rank(cell) if not desk.shape.has_cell(cell) => " It comes in over an open edge."
    :rank(cell) if not desk.shape.has_cell(cell.target()) => " It runs off an open edge."
    :total(n) if desk.shape.crosses_edge(n) => " That includes what's beyond the edge."
    else => ""
  }
}

view Why(quantity: Quantity) {
  live range = desk.solution.range(quantity)
  live chain = explain(desk.solution.ledger, quantity)
  live typed = desk.sheet.entries.get(quantity)?.text()

  <section class="paper why">
    <h2><Statement quantity={quantity} range={@range}/></h2>
    <p class="description">
      {description(quantity)}
      {note_on(quantity)}
      if @typed is some(text) { " You typed {text}." }
      if @range.is_unknown() { " Nothing limits it yet." }
    </p>
    if not @chain.links.is_empty() {
      <Steps chain={@chain}/>
      <h3>"The entries that this rests on"</h3>
      <Entries entries={@chain.entries}/>
    }
  </section>
}

view Contradiction() {
  live chain = explain_clash(desk.solution.ledger)

  <section class="paper contradiction">
    <div role="alert">
      <h2>
        if desk.culprits.size == 1 {
          "This entry leads to a contradiction"
        } else {
          "These {desk.culprits.size} entries contradict each other"
        }
      </h2>
    </div>
    <p>
      if desk.solution.rests_on_fibration() {
        "This rests on Fibration, and would go away if that were off."
      } else if desk.sheet.is_fibration {
        "The steps below need every one of them."
      } else {
        "Without any one of them, the others here would agree."
      }
      " Nothing is deduced until that's mended."
    </p>
    <div class="chips">
      for entry in desk.culprits key entry.order() {
        <span class="culprit-chip">
          <Chip quantity={entry} range={desk.solution.range(entry)}/>
          <button
            class="ghost small"
            aria-label="Erase {wording.name(desk.shape, entry)}"
            on.click={desk.erase(entry)}
          >
            "Erase"
          </button>
        </span>
      }
    </div>
    <Steps chain={@chain}/>
  </section>
}
