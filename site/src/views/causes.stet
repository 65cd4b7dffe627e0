// Draws every part of every difference as a block, in a row for its kind. Blocks go right of the
// line if the manager shows more and left if the custodian does, so none can hide another.
import ../rules/figures { Money }
import ../rules/review { Standing }
import ../rules/summary { Kind, Summary, kind_of }
import ./words

// Any more blocks of one color than this, side by side, would be too thin to see.
const max_blocks = 6

// `from` is where the block's left edge is, as an amount. One that stands for several holdings has
// no code.
data Block { code: Text, name: Text, amount: Money, standing: Standing, from: Money = 0 }

// Returns the parts that have one color and go one way, with the largest first.
fn run_of(summary: Summary, kind: Kind, standing: Standing, is_negative: Bool) -> List<Block> {
  var blocks = List<Block>()
  for finding in summary.findings {
    for verdict in finding.verdicts {
      amount = verdict.part.amount
      if kind_of(verdict.part.cause) != kind or verdict.standing != standing { continue }
      if amount == 0 or (amount < 0) != is_negative { continue }
      blocks.push(Block { code: finding.code, name: finding.name, amount, standing })
    }
  }

  blocks.sort_by(block => -block.amount.abs())
  if blocks.size <= max_blocks { return blocks }
  rest = blocks[max_blocks - 1..]
  name = rest.size.with_noun("other", "others")
  blocks[..max_blocks - 1] + [Block { code: "", name, amount: rest.sum(it => it.amount), standing }]
}

// Explained blocks go next to the line, and open ones outside them.
fn blocks_of(summary: Summary, kind: Kind) -> List<Block> {
  var blocks = [Standing.explained, :confirmed, :reopened, :open].flat_map(
    standing => run_of(summary, kind, standing, is_negative: true)
      + run_of(summary, kind, standing, is_negative: false)
  )
  var left: Money = 0, right: Money = 0
  for edit block in blocks {
    if block.amount < 0 {
      left += block.amount
      block.from = left
    } else {
      block.from = right
      right += block.amount
    }
  }

  blocks
}

// The amounts at the chart's two edges.
data Scale { low: Money, high: Money }

fn scale_of(blocks: [Block]) -> Scale {
  low = blocks.map(block => block.from).min() else 0
  high = blocks.map(block => block.from + block.amount.abs()).max() else 0
  Scale { low: min(low, 0), high: max(high, 0.01) }
}

fn Scale.width(self, amount: Money) -> F64 {
  (10_000.0 * F64(amount.abs()) / F64(@high - @low)).round() / 100.0
}

fn Scale.place(self, amount: Money) -> F64 { @width(amount - @low) }

pub view Causes(summary: Summary) {
  live rows = Kind.all.map(kind => (kind, blocks_of(summary, kind)))
  live scale = scale_of(@rows.flat_map(row => row.1))

  <div class="causes" style.--zero="{@scale.place(0)}%">
    for (kind, blocks) in @rows key kind {
      <div class="cause" id="cause-{kind.name}">
        <span>{kind.label}</span>
        <div class="track">
          for position, block in blocks key position { <BlockLink block={block} scale={@scale}/> }
        </div>
        <span class="net" class.muted={blocks.is_empty()}>
          if blocks.is_empty() { "–" } else { {words.signed(blocks.sum(block => block.amount))} }
        </span>
      </div>
    }
  </div>
  <ul class="legend">
    <li class="is-explained">"Explained"</li>
    <li class="is-open">"Open"</li>
    <li class="is-reopened">"Reopened"</li>
    <li class="end">"To the right of the line, the manager shows more."</li>
  </ul>
}

// The table under the chart has the same links, so the keyboard passes over these.
view BlockLink(block: Block, scale: Scale) {
  label = "{block.name}, {words.signed(block.amount)}"

  caption = if block.code.is_empty() { block.name } else { block.code }

  <a
    class="block is-{block.standing.name}"
    href={if block.code.is_empty() { "#holdings" } else { "/?holding={block.code}" }}
    tabindex="-1"
    aria-label={label}
    data-tip={label}
    style.left="{scale.place(block.from)}%"
    style.width="{scale.width(block.amount)}%"
  >
    if scale.width(block.amount) >= 2.0 * F64(caption.size) + 1.0 { <span>{caption}</span> }
  </a>
}
