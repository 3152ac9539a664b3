// Numbers of things, in the singular or the plural.
must not panic

pub fn members(count: Int) -> Text { count.with_noun("member", "members") }
