// The cells for a block and a customer in the engineer's tables.

// `is_crowded` says that the table has many columns.
pub view BlockCell(block: Str, range: Str, is_crowded: Bool) {
  <div class="cell" class.crowded={is_crowded}>
    <span class="cidr">{block}</span><small class="range muted">{range}</small>
  </div>
}

pub view CustomerCell(name: Str, email: Str) {
  <div class="cell">{name}<small class="muted">{email}</small></div>
}
