// What the page calls things.

pub fn letter_of(bridge: Size) -> Text { "ABCDEFGH"[bridge..bridge + 1] }
