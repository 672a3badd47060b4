package main

func Example() {
	main()
	// Output:
	// Uploaded a card with 92 new photographs.
	// Two volunteers have tagged it:
	//   roe deer  1 in 10.0 working days, or 0.100 visits a day
	//   visits outside working time: 1
	//   "blurred" needs an opinion from someone other than [ann bob]
	// Uploaded a card with 0 new photographs.
	// Nothing has changed:
	//   roe deer  1 in 10.0 working days, or 0.100 visits a day
	//   visits outside working time: 1
	//   "blurred" needs an opinion from someone other than [ann bob]
	// A third opinion settles the blurred one:
	//   fox       1 in 10.0 working days, or 0.100 visits a day
	//   roe deer  1 in 10.0 working days, or 0.100 visits a day
	//   visits outside working time: 1
	// The clock was twelve hours fast, and gaining:
	//   fox       1 in 10.0 working days, or 0.100 visits a day
	//   roe deer  2 in 10.0 working days, or 0.200 visits a day
	// A branch hid the lens for two days:
	//   fox       1 in 8.0 working days, or 0.125 visits a day
	//   roe deer  2 in 8.0 working days, or 0.250 visits a day
}
