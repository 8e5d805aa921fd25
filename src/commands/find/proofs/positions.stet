part of positions

spec fn head_text(head: Int) -> [u8] {
  if head <= 0 { [] } else { decimal(head) }
}

proof fn head_and_tail(head: Int, tail: Int) {
  require head >= 0, 0 <= tail < tail_limit
  claim signed_decimal(head * tail_limit + tail)
    == if head == 0 {
      signed_decimal(tail)
    } else {
      decimal(head) + zero_padded(tail, tail_figures)
    }

  if head > 0 { figures_join(head, tail, tail_figures) }
}

proof fn figures_join(head: Int, tail: Int, figures: Int) {
  require head >= 1, figures >= 1, 0 <= tail < 10.power(figures)
  decreases figures
  claim decimal(head * 10.power(figures) + tail) == decimal(head) + zero_padded(tail, figures)

  if figures > 1 { figures_join(head, tail / 10, figures - 1) }
}

pub proof fn lines_join(first: Int, early: [u64], late: [u64]) {
  claim lines(first, early + late) == lines(first, early) + lines(first, late)

  if late.size > 0 { lines_join(first, early, late[..late.size - 1]) }
}
