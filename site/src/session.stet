// The page's state: which woodland this is, and how the outing in it is going.
import router
import ./rules/growth
import ./rules/outing { Outing }

// An address such as "?woodland=12" names a woodland, so that one can be shared.
pub var number = (router.query("woodland") else "").to_int() else (1 + Random.below(9999))
pub var trip = Outing(growth.grow(@number))
