// Phrases that the caption and the notebook share.

pub fn leaves(count: Int) -> Text { count.with_noun("leaf", "leaves") }
