// Leaves the offers as a release that didn't record the night of an answer would have saved them.
pub fn forget_closing_nights(edit market: Market) {
  for edit offer in market.offers { offer.closed_on = none }
}
