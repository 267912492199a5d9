// The ground in one cell of the map.
pub data Ground { height: i32, hardness: u16, rain: u16, is_fixed: Bool }
