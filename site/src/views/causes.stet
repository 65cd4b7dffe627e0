// Draws every part of every difference as a block, in a row for its kind. Blocks go right of the
// line if the manager shows more and left if the custodian does, so none can hide another.
import ../rules/figures { Money }
import ../rules/review { Standing }
import ../rules/summary { Kind, Summary, kind_of }
import ./words

// `from` is where the block's left edge is, as an amount.
data Block { code: Text, name: Text, amount: Money, standing: Standing, from: Money }

// Explained blocks go next to the line and open ones outside them, each with the largest first.
fn blocks_of(summary: Summary, kind: Kind) -> List<Block> {
  var blocks = summary.findings.flat_map(
    finding => finding.verdicts
      .filter(it => kind_of(it.part.cause) == kind and it.part.amount != 0)
      .map(it => Block {
        code: finding.code,
        name: finding.name,
        amount: it.part.amount,
        standing: it.standing,
        from: 0,
      })
  )
  blocks.sort_by(block => (block.standing is :open | :reopened, -block.amount.abs()))
  var left: Money = 0, right: Money = 0
  for edit block in blocks {
    if block.amount < 0 {
      left += block.amount
      block.from = left
    } else {
      block.from = right
      right += block.amount
    }
  }

  blocks
}

// The amounts at the chart's two edges.
data Scale { low: Money, high: Money }

fn scale_of(blocks: [Block]) -> Scale {
  low = blocks.map(block => block.from).min() else 0
  high = blocks.map(block => block.from + block.amount.abs()).max() else 0
  Scale { low: min(low, 0), high: max(high, 0.01) }
}

fn Scale.width(self, amount: Money) -> F64 {
  (10_000.0 * F64(amount.abs()) / F64(@high - @low)).round() / 100.0
}

fn Scale.place(self, amount: Money) -> F64 { @width(amount - @low) }

pub view Causes(summary: Summary) {
  live rows = Kind.all.map(kind => (kind, blocks_of(summary, kind)))
  live scale = scale_of(@rows.flat_map(row => row.1))

  <div class="causes" style.--zero="{@scale.place(0)}%">
    for (kind, blocks) in @rows key kind {
      <div class="cause" id="cause-{kind.name}">
        <span>{kind.label}</span>
        <div class="track">
          for position, block in blocks key position { <BlockLink block={block} scale={@scale}/> }
        </div>
        <span class="net" class.muted={blocks.is_empty()}>
          if blocks.is_empty() { "–" } else { {words.signed(blocks.sum(block => block.amount))} }
        </span>
      </div>
    }
  </div>
  <ul class="legend">
    <li class="is-explained">"Explained"</li>
    <li class="is-open">"Open"</li>
    <li class="is-reopened">"Reopened"</li>
    <li class="end">"To the right of the line, the manager shows more."</li>
  </ul>
}

// The table under the chart has the same links, so the keyboard passes over these.
view BlockLink(block: Block, scale: Scale) {
  label = "{block.name}, {words.signed(block.amount)}"

  <a
    class="block is-{block.standing.name}"
    href="/?holding={block.code}"
    tabindex="-1"
    aria-label={label}
    data-tip={label}
    style.left="{scale.place(block.from)}%"
    style.width="{scale.width(block.amount)}%"
  >
    if scale.width(block.amount) >= 2.0 * F64(block.code.size) + 1.0 { <span>{block.code}</span> }
  </a>
}
