// A freeze dryer, as the supervisor describes it. A form shows the message after each `where`.

pub type Name = Text
  where not it.is_blank() and it.char_count() <= 80, "Enter a name of up to 80 characters."

pub data Dryer { name: Name }
