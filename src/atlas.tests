// Some places for tests.
import ./area { world }

pub const ireland = world.inner(1)
pub const france = world.inner(2)
pub const america = world.inner(3)
pub const cork = ireland.inner(4)
pub const dublin = ireland.inner(5)
pub const paris = france.inner(6)
pub const boston = america.inner(7)
pub const cork_quay = cork.inner(8)
