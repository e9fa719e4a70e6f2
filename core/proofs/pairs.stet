// Lemmas for the claims about pairs.

part of pairs

pub proof fn accounts_for_both(
  pairs: Pairs,
  read: [Size],
  written: [Size],
  more_read: [Size],
  more_written: [Size],
) {
  require pairs.accounts_for(read, written), pairs.accounts_for(more_read, more_written)
  claim pairs.accounts_for(read + more_read, written + more_written)

  if more_read.size > 0 {
    before = more_read[..more_read.size - 1]
    end = more_written.size
    if end >= 1 and pairs.accounts_for(before, more_written[..end - 1]) {
      accounts_for_both(pairs, read, written, before, more_written[..end - 1])
    }

    if end >= 2 and pairs.accounts_for(before, more_written[..end - 2]) {
      accounts_for_both(pairs, read, written, before, more_written[..end - 2])
    }
  }
}
