// The colors that several drawings share, after the earths and minerals of Minoan walls.

pub const red = "#b23a26"
pub const deep_red = "#7f2a1d"
pub const ochre = "#e2a83e"
pub const blue = "#2f7ea6"
pub const pale_blue = "#86bfd2"
pub const green = "#5f7f45"
pub const lime = "#fff7e4"
pub const soot = "#2b211f"
pub const timber = "#7a4a2b"
pub const stone = "#dcc394"
pub const mortar = "#b59a69"
pub const sunlight = "#ffd95e"
