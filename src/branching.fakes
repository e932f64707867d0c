// Leaves the needs as they are, so that a test can show that a search is right in any order.
pub fn as_listed(take needs: List<Need>) -> OrderedNeeds { OrderedNeeds { list: needs } }
