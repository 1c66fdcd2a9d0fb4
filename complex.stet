// Complex numbers. A `ComplexOver` has parts of any numeric type.

pub module

part parts/any_number

import big
