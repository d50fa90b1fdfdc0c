// Polynomials Q(x, y) over GF(256).
//
// A term x^i y^j has the weighted degree i + weight * j. That's the degree that it has once y is
// replaced by a polynomial in x whose degree is the weight.

// A number has two to eight bytes, which make a polynomial of degree 1 to 7.
pub type Weight = Int where 1 <= it <= 7

// A fit through 256 points has a weighted degree of at most 56, so this has room for any power of
// x.
pub const row_size = 64

// rows[j][i] is the coefficient of x^i y^j.
pub data Bivariate { rows: List<[u8; row_size]> }
