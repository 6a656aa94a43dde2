// The colors that a child can choose for an egg, and so for the dragon in it.
pub type Color = moss | ember | sky | plum | gold

pub table Color.label(self) -> Str {
  :moss  => "Green"
  :ember => "Red"
  :sky   => "Blue"
  :plum  => "Purple"
  :gold  => "Gold"
}
