// Every color of the 256 that the game uses, by what it's for.
import extra/tui { Color }

// Titles, keys and the sun.
pub const accent: Color = :numbered(214)

// How a belly, a meerkat's safety or a piece of news stands.
pub const good: Color = :numbered(114)
pub const caution: Color = :numbered(179)
pub const bad: Color = :numbered(203)

// The ground.
pub const mound: Color = :numbered(215)
pub const scrub: Color = :numbered(77)
pub const grubs: Color = :numbered(230)
pub const burrow: Color = :numbered(123)

// The shades behind it.
pub const brown: Color = :numbered(94)
pub const gray: Color = :numbered(239)
pub const blue: Color = :numbered(17)
pub const dark: Color = :numbered(234)

// What a meerkat is doing.
pub const idle: Color = :numbered(250)
pub const walking: Color = :numbered(152)
pub const digging: Color = :numbered(150)
pub const sentry: Color = :numbered(220)
pub const fleeing: Color = :numbered(209)

// A seen predator, a cry or tracks, and the news that one is about.
pub const predator: Color = :numbered(160)
pub const traces: Color = :numbered(210)
pub const prowling: Color = :numbered(215)

// The cursor, and the picked meerkat with its goal and its burrow.
pub const cursor: Color = :numbered(163)
pub const picked: Color = :numbered(231)

// Letters on a colored background.
pub const light_ink: Color = :numbered(231)
pub const dark_ink: Color = :numbered(16)
