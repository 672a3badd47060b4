package camtrap

import (
	"errors"
	"fmt"
	"reflect"
	"testing"
	"time"
)

const day = 24 * time.Hour

func at(offset time.Duration) time.Time {
	return time.Date(2026, 5, 1, 0, 0, 0, 0, time.UTC).Add(offset)
}

func days(start, end time.Duration) Span { return Span{at(start * day), at(end * day)} }

// Each photograph is named for its camera and its stamp, as in "oak-1m0s".
func card(camera string, span Span, stamps ...time.Duration) Card {
	return Card{camera, span, convert(stamps, func(stamp time.Duration) Frame {
		return Frame{fmt.Sprintf("%s-%v", camera, stamp), at(stamp)}
	})}
}

func open(t *testing.T) *Register {
	r := New()
	t.Cleanup(r.Close)
	return r
}

func equal[T any](t *testing.T, got, want T) {
	t.Helper()
	if !reflect.DeepEqual(got, want) {
		t.Fatalf("got  %+v\nwant %+v", got, want)
	}
}

func is(t *testing.T, got, want error) {
	t.Helper()
	if !errors.Is(got, want) {
		t.Fatalf("got error %v, want %v", got, want)
	}
}

func must[T any](value T, err error) T {
	if err != nil {
		panic(err)
	}
	return value
}

func errorOf[T any](_ T, err error) error { return err }

func TestUploadCountsOnlyNewPhotographs(t *testing.T) {
	r := open(t)
	equal(t, must(r.Upload(card("oak", days(0, 7)))), 0)
	equal(t, must(r.Upload(card("oak", days(0, 7), time.Minute, time.Hour))), 2)
	equal(t, must(r.Upload(card("oak", days(0, 7), time.Minute, time.Hour))), 0)

	is(t, r.WithdrawCard("oak", days(0, 7)), nil)
	is(t, r.WithdrawCard("oak", days(0, 7)), ErrUnknownCard)
	equal(t, must(r.Upload(card("oak", days(0, 6), time.Minute, time.Hour))), 2)
}

func TestRefusedUploadsSayWhyAndLeaveTheRegisterOpen(t *testing.T) {
	r := open(t)
	good := card("oak", days(0, 7), time.Minute)
	must(r.Upload(good))

	err := errorOf(r.Upload(card("oak", days(6, 9))))
	is(t, err, ErrCardOverlaps)
	equal(t, err.Error(), "camtrap: overlapping card: the camera held another card from "+
		"2026-05-01T00:00:00.000Z to 2026-05-08T00:00:00.000Z")

	err = errorOf(r.Upload(Card{"ford", good.Span, good.Frames}))
	is(t, err, ErrPhotoConflict)
	equal(t, err.Error(), "camtrap: conflicting photograph: "+
		"photograph oak-1m0s already has another card or another stamp")

	for _, bad := range []Card{
		{},
		card("\xff", days(0, 7)),
		card("elm", days(7, 0)),
		card("elm", Span{End: at(0)}),
		{"elm", days(0, 7), []Frame{{ID: "no stamp"}}},
		{"elm", days(0, 7), []Frame{{"", at(0)}}},
		{"elm", days(0, 7), []Frame{{"\xc3", at(0)}}},
	} {
		is(t, errorOf(r.Upload(bad)), ErrInvalid)
	}
	equal(t, must(r.Upload(good)), 0)
}

func TestAClosedRegisterRefusesCalls(t *testing.T) {
	r := open(t)
	r.Close()
	is(t, errorOf(r.Upload(card("oak", days(0, 7)))), ErrClosed)
}
