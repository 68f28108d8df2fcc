// Puts a request's impact into words for the engineer.
import ../../share/customers { isolated }
import ../../src/desk { Entry }
import ./impact { Share, Takeover, impact_of, nearest_around }
import ./words { addresses }

pub data Verdict { headline: Text, detail: Text, is_clear: Bool = false }

pub fn verdict_on(request: Entry, approved: [Entry]) -> Verdict {
  claim result.is_clear == (impact_of(request, approved) is :clear)
  claim match impact_of(request, approved) {
    :clear => result.headline == "Would take over nobody else's addresses."
    :takes(found) => result.headline.ends_with(
      " {addresses(found.taken)} from {isolated(found.holder.name)} ({found.holder.marked_email()})."
    )
    :surrounds(found) => result.headline == "Overlaps {list_shares(found)}."
  }

  match impact_of(request, approved) {
    :clear => Verdict {
      headline: "Would take over nobody else's addresses.",
      detail: among_own(request, approved),
      is_clear: true,
    }
    :takes(takeover) => on_takeover(request, takeover)
    :surrounds(shares) => Verdict {
      headline: "Overlaps {list_shares(shares)}.",
      detail: "Their more specific routes would still win, so it would take over none today, but all of them if those routes failed.",
    }
  }
}

fn among_own(request: Entry, approved: [Entry]) -> Text {
  if nearest_around(request.block, approved) is some(own) {
    return "It subdivides their own {own.block.text()}."
  }

  match approved.count(own => request.block.contains(own.block)) {
    0 => "No approved block overlaps it."
    count => "It surrounds {count} of their own blocks."
  }
}

fn on_takeover(request: Entry, takeover: Takeover) -> Verdict {
  Takeover { holder, source, taken, kept } = takeover
  rest: Text = if kept == 0 {
    ""
  } else {
    " Their more specific routes would keep the other {kept.with_commas()}."
  }

  if source == request.block {
    return Verdict {
      headline: "Would take over up to {addresses(taken)} from {holder.label()}.",
      detail: "They have this very block, so the two routes would compete.{rest}",
    }
  }

  Verdict {
    headline: "Would take over {addresses(taken)} from {holder.label()}.",
    detail: "It's more specific than their {source.text()}, so it would win.{rest}",
  }
}

// A mistyped length can surround every customer, so this only names the three largest shares.
fn list_shares(shares: [Share]) -> Text {
  named = if shares.size > 4 { 3 } else { shares.size }
  var parts: List<Text> =
    shares[..named].map(share => "{addresses(share.count)} held by {share.holder.label()}")
  rest = shares[named..]
  if not rest.is_empty() {
    parts.push("{addresses(rest.sum(share => share.count))} held by {rest.size} other customers")
  }

  words.listed(parts)
}
