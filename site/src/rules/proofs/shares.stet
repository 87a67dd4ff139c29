// A lemma about which outages a gap has.
part of shares

proof fn are_just_those_inside(outages: [Outage], from: Int, to: Int, gap: Gap, first: Int) {
  require 0 <= from <= to <= outages.size
  require every at, outage in outages { is_inside(outage, gap, first) == (from <= at < to) }
  claim rise_in(gap, outages, first) == outages[from..to].sum(it => it.energy)

  // The outages before these add nothing,
  prove rise_in(gap, outages[..from], first) == 0

  // and nor do those after them.
  prove rise_in(gap, outages[to..], first) == 0
}
