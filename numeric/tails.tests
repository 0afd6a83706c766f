// The references were computed with mpmath, at 40 digits.

fn is_close(found: F64, expected: F64) -> Bool { found.is_near(expected, 1e-6 * expected) }

expect chi_square(0.0, 2.0) == 1.0
expect is_close(chi_square(0.5, 1.0), 0.479500122187)
expect is_close(chi_square(3.84, 1.0), 0.0500435212487)
expect is_close(chi_square(9.0, 4.0), 0.0610994809603)
expect is_close(chi_square(300.0, 6.0), 8.180326919e-62)
expect is_close(chi_square(1990.0, 2000.0), 0.558762559479)
expect is_close(chi_square(2100.0, 2000.0), 0.0586711113773)

expect fisher(0.0, 1.0, 5.0) == 1.0
expect is_close(fisher(0.3, 1.0, 1.0), 0.68099427996)
expect is_close(fisher(4.0, 2.0, 17.5), 0.0370984997458)
expect is_close(fisher(900.0, 3.0, 40.0), 9.86570549786e-37)
expect is_close(fisher(1.05, 999.0, 5000.0), 0.155842285817)
expect is_close(fisher(0.9, 999.0, 5000.0), 0.982720206629)
expect is_close(fisher(4.0, 1.0, 9e7), 0.0455002668959)
expect is_close(fisher(4.0, 1.0, 2e8), 0.0455002652461)
expect is_close(fisher(4.0, 5.0, 9e7), 0.00124973158302)
expect is_close(fisher(4.0, 2.0, 1e18), 0.0183156388887)

expect is_close(student_bound(0.95, 1.0), 12.7062047362)
expect is_close(student_bound(0.95, 9.0), 2.2621571628)
expect is_close(student_bound(0.99, 30.0), 2.74999565357)
expect is_close(student_bound(0.5, 4.0), 0.740697084113)
expect is_close(student_bound(0.95, F64.infinity()), 1.95996398454)

// These are from a table of the sign test.
expect [1, 5, 6, 9, 20, 100].map(tosses => most_heads(tosses, 0.95)) == [1, 5, 5, 7, 14, 60]
expect most_heads(1_000_000, 0.95) == 500_980 and most_heads(1_000_002, 0.95) == 500_981

// These are from exact sums of binomial chances, and the last from the normal distribution.
expect most_lead(5, 0.95) == 5.0 and most_lead(1, 0.5) == 1.0
expect is_close(most_lead(6, 0.95), 5.25)
expect is_close(most_lead(10, 0.95), 6.9375)
expect is_close(most_lead(100, 0.99), 28.708150934)
expect is_close(most_lead(1001, 0.5), 40.206727443)
expect is_close(most_lead(1_000_000_000_000, 0.95), 2.33780279e6)
