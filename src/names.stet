pub type Name = Text where 1 <= it.size <= 255
