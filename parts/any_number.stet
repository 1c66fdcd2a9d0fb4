// Complex numbers over any numeric type.

part of complex

// What a `ComplexOver` needs of its parts. Give your own numeric type a line for this.
pub trait Arithmetic: Owned + Copy {
  add(self, other: Self) -> Self uses nothing
  sub(self, other: Self) -> Self uses nothing
  mul(self, other: Self) -> Self uses nothing
  neg(self) -> Self uses nothing
}

// The number re + im * i, which is as exact as T's own arithmetic. A fixed-size integer panics if a
// step overflows, as it does anywhere else. For F32 and F64, use `Complex`, since a step here can
// overflow though the result would fit.
pub data ComplexOver<T: Arithmetic> { re: T, im: T }

pub fn ComplexOver.new(take re: T, take im: T) -> ComplexOver<T> { ComplexOver { re, im } }

pub fn ComplexOver.add(self, other: ComplexOver<T>) -> ComplexOver<T> {
  ComplexOver(@re.add(other.re), @im.add(other.im))
}

pub fn ComplexOver.sub(self, other: ComplexOver<T>) -> ComplexOver<T> {
  ComplexOver(@re.sub(other.re), @im.sub(other.im))
}

pub fn ComplexOver.mul(self, other: ComplexOver<T>) -> ComplexOver<T> {
  re = @re.mul(other.re).sub(@im.mul(other.im))
  im = @re.mul(other.im).add(@im.mul(other.re))
  ComplexOver(re, im)
}

pub fn ComplexOver.neg(self) -> ComplexOver<T> { ComplexOver(@re.neg(), @im.neg()) }

// Returns the conjugate, re - im * i.
pub fn ComplexOver.conj(self) -> ComplexOver<T> { ComplexOver(@re, @im.neg()) }

// Returns the square of the magnitude, which needs no square root and so stays exact.
pub fn ComplexOver.abs_squared(self) -> T { @re.mul(@re).add(@im.mul(@im)) }

// Only this module can give Stet's own numbers their lines. The unsigned types have none, since
// they can't hold a conjugate.

pub Int is Arithmetic {
  fn add(self, other: Int) -> Int { self + other }
  fn sub(self, other: Int) -> Int { self - other }
  fn mul(self, other: Int) -> Int { self * other }
  fn neg(self) -> Int { -self }
}

pub i8 is Arithmetic {
  fn add(self, other: i8) -> i8 { self + other }
  fn sub(self, other: i8) -> i8 { self - other }
  fn mul(self, other: i8) -> i8 { self * other }
  fn neg(self) -> i8 { -self }
}

pub i16 is Arithmetic {
  fn add(self, other: i16) -> i16 { self + other }
  fn sub(self, other: i16) -> i16 { self - other }
  fn mul(self, other: i16) -> i16 { self * other }
  fn neg(self) -> i16 { -self }
}

pub i32 is Arithmetic {
  fn add(self, other: i32) -> i32 { self + other }
  fn sub(self, other: i32) -> i32 { self - other }
  fn mul(self, other: i32) -> i32 { self * other }
  fn neg(self) -> i32 { -self }
}

pub i128 is Arithmetic {
  fn add(self, other: i128) -> i128 { self + other }
  fn sub(self, other: i128) -> i128 { self - other }
  fn mul(self, other: i128) -> i128 { self * other }
  fn neg(self) -> i128 { -self }
}

pub F32 is Arithmetic {
  fn add(self, other: F32) -> F32 { self + other }
  fn sub(self, other: F32) -> F32 { self - other }
  fn mul(self, other: F32) -> F32 { self * other }
  fn neg(self) -> F32 { -self }
}

pub F64 is Arithmetic {
  fn add(self, other: F64) -> F64 { self + other }
  fn sub(self, other: F64) -> F64 { self - other }
  fn mul(self, other: F64) -> F64 { self * other }
  fn neg(self) -> F64 { -self }
}

pub big.Integer is Arithmetic {
  fn add(self, other: big.Integer) -> big.Integer { @add(other) }
  fn sub(self, other: big.Integer) -> big.Integer { @sub(other) }
  fn mul(self, other: big.Integer) -> big.Integer { @mul(other) }
  fn neg(self) -> big.Integer { @neg() }
}
