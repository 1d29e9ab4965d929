// How the encoder gives up.
//
// A few of its indexes and counts are only in range if all the steps before them were right, and
// that isn't proved. So it tests those, and fails with this rather than panic, since one host
// serves every classroom. The fallback's stream is then sent. Only a bug can cause that, and the
// tests fail if it happens.
pub data GaveUp {}
