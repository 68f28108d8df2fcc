// A block's first and last address, in large tiles that line up, so that a wrong digit stands out.
import ../../share/blocks { Address, Block, dotted, octets }
import ./words

// Without a block, the tiles are blank.
pub view SpelledOut(block: Block?) {
  <dl class="spelled-out" class.blank={block is none}>
    <dt>"First address"</dt>
    <dd id="first-address"><Tiles address={block?.first}/></dd>
    <dt>"Last address"</dt>
    <dd id="last-address"><Tiles address={block?.last()}/></dd>
  </dl>
  if block is some(known) {
    <p class="size">
      <strong>{words.addresses(known.size())}</strong>
      ", with the mask {dotted(known.mask())}"
    </p>
  }
}

view Tiles(address: Address?) {
  live parts: List<Text> = match address {
    some(known) => octets(known).map(octet => "{octet}")
    none => ["?", "?", "?", "?"]
  }

  for i, part in @parts key i {
    if i > 0 { "." }
    <span class="tile">{part}</span>
  }
}
