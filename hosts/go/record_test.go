package camtrap

import "testing"

func TestUploadCountsOnlyNewPhotographs(t *testing.T) {
	r := open(t)
	equal(t, must(r.Upload(oakCard(days(0, 7)))), 0)
	equal(t, must(r.Upload(oakCard(days(0, 7), may(1, 0, 1), may(1, 1, 0)))), 2)
	equal(t, must(r.Upload(oakCard(days(0, 7), may(1, 0, 1), may(1, 1, 0)))), 0)

	is(t, r.WithdrawCard("oak", days(0, 7)), nil)
	is(t, r.WithdrawCard("oak", days(0, 7)), ErrUnknownCard)
	equal(t, must(r.Upload(oakCard(days(0, 6), may(1, 0, 1), may(1, 1, 0)))), 2)
}

func TestRefusedUploadsSayWhyAndLeaveTheRegisterOpen(t *testing.T) {
	r := open(t)
	good := oakCard(days(0, 7), may(1, 0, 1))
	upload(r, good)

	err := errorOf(r.Upload(oakCard(days(6, 9))))
	is(t, err, ErrCardOverlaps)
	equal(t, err.Error(), "camtrap: overlapping card: the camera held another card from "+
		"2026-05-01T00:00:00.000Z to 2026-05-08T00:00:00.000Z")

	err = errorOf(r.Upload(Card{"ford", good.Span, good.Frames}))
	is(t, err, ErrPhotoConflict)
	equal(t, err.Error(), "camtrap: conflicting photograph: "+
		"photograph 00:01 already has another card or another stamp")

	for _, bad := range []Card{
		{},
		{"\xff", days(0, 7), nil},
		{"elm", days(7, 0), nil},
		{"elm", Span{End: may(1, 0, 0)}, nil},
		{"elm", days(0, 7), []Frame{{ID: "no stamp"}}},
		{"elm", days(0, 7), []Frame{{"", may(1, 0, 0)}}},
		{"elm", days(0, 7), []Frame{{"\xc3", may(1, 0, 0)}}},
	} {
		is(t, errorOf(r.Upload(bad)), ErrInvalid)
	}
	equal(t, must(r.Upload(good)), 0)
}

func TestAClosedRegisterRefusesCalls(t *testing.T) {
	r := open(t)
	r.Close()
	is(t, errorOf(r.Upload(oakCard(days(0, 7)))), ErrClosed)
}
