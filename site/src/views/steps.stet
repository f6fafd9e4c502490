// A chain of deductions, set as mathematics.
import ../desk
import ../rules/chain { Chain, Link, Term }
import ../rules/range { Range }
import ../rules/shape { Quantity }
import ../viewing
import ../wording

// A sum with more terms than this has its zeros counted, and not written out.
const max_terms_with_zeros = 5

view Symbol(quantity: Quantity) {
  match quantity {
    :dimension(cell) => {
      <i>"E"</i>
      <span class="scripts">
        <sub>{wording.page_name(desk.shape, cell.page)}</sub><sup>"{cell.p},{cell.q}"</sup>
      </span>
    }
    :rank(cell) => {
      "rk " <i>"d"</i>
      <span class="scripts"><sub>"{cell.page}"</sub><sup>"{cell.p},{cell.q}"</sup></span>
    }
    :total(n) => { <i>"H"</i><sup>"{n}"</sup> }
    :beyond(n) => {
      <i>"H"</i><span class="scripts"><sub>"beyond"</sub><sup>"{n}"</sup></span>
    }
  }
}

pub fn statement(quantity: Quantity, range: Range) -> Text {
  "{wording.name(desk.shape, quantity)} {wording.relation(range)}"
}

// Stacked scripts run together when they're read aloud, so a screen reader gets plain text.
pub view Statement(quantity: Quantity, range: Range) {
  <span class="math" aria-hidden="true">
    <Symbol quantity={quantity}/>" {wording.relation(range)}"
  </span>
  <span class="sr-only">{statement(quantity, range)}</span>
}

// A statement that goes to its place on the sheet when it's pressed.
pub view Chip(quantity: Quantity, range: Range) {
  <button
    class="chip"
    aria-label={statement(quantity, range)}
    on.click={viewing.pick_and_open_page(quantity)}
  >
    <Statement quantity={quantity} range={range}/>
  </button>
}

pub view Steps(chain: Chain) {
  <ol class="steps">
    for at, link in chain.links key at { <Step link={link}/> }
  </ol>
}

view Step(link: Link) {
  live sought = link.conclusion.map(it => it.0)

  <li>
    <p class="reason">{wording.reason_for(desk.shape, link.rule)}</p>
    <div class="equation">
      <Sum terms={link.left} sought={@sought}/>
      <span class="math">"="</span>
      match link.rule {
        :sum(_) => <Sum terms={link.right} sought={@sought}/>
        :corner(_) => <span class="math">"1"</span>
        :product(_) => <Joined terms={link.right} sign="×" sought={@sought}/>
      }
    </div>
    if link.conclusion is some((quantity, range)) {
      <p class="conclusion">"So " <Statement quantity={quantity} range={range}/></p>
    } else {
      <p class="conclusion danger">"These two sides can't be equal."</p>
    }
  </li>
}

view Joined(terms: [Term], sign: Str, sought: Quantity?) {
  for at, term in terms key at {
    if at > 0 { <span class="math">{sign}</span> }
    <span class="term" class.sought={sought == term.quantity}>
      <span class="math"><Symbol quantity={term.quantity}/></span>
      if not term.range.is_unknown() {
        <small>"{wording.relation(term.range)}, {origin(term)}"</small>
      }
    </span>
  }
}

view Sum(terms: [Term], sought: Quantity?) {
  live written =
    terms.filter(term => terms.size <= max_terms_with_zeros or not term.range.is_zero())

  <Joined terms={@written} sign="+" sought={sought}/>
  if @written.size < terms.size {
    if not @written.is_empty() { <span class="math">"+"</span> }
    <small>"{(terms.size - @written.size).with_noun("term", "terms")} known to be 0"</small>
  }
}

fn origin(term: Term) -> Text {
  var origins = term.links.map(number => "step {number}")
  if term.is_typed { origins.push("typed") }
  origins.join(", ")
}
