// Who is who among the mice.

pub table Role | name_in_text: Str  | label: Str     | color: Literal {
  red_decoy    | "the red decoy"    | "Red decoy"    | "#cf3b34"
  violet_decoy | "the violet decoy" | "Violet decoy" | "#7547b5"
  real_mouse   | "the mouse"        | "Mouse"        | "#8a5a00"
}

// The role of the mouse that has this route of a run.
pub fn role(index: Int, is_real: Bool) -> Role {
  if index > 0 { :violet_decoy } else if is_real { :real_mouse } else { :red_decoy }
}
