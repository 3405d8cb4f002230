// How a setting is written, which is the same on its page as in its form.

pub fn or_none<T: Shown>(figure: T?) -> Text {
  if figure is some(set) { "{set}" } else { "none" }
}

pub fn yes_or_no(is_yes: Bool) -> Text {
  if is_yes { "yes" } else { "no" }
}
