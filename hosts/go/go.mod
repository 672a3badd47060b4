module camtrap

go 1.22
