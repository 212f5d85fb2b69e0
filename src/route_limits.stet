// The limits that several routes share.
import server/http

// For a route that may go through every file in one read or one change. Freeing a request's data is
// one step that can't be paused, and for gigabytes it takes longer than the usual limit on CPU
// time. So a route that may use more memory needs more of that too.
pub const whole_store = http.Options { time_limit: 2m, memory: 4 << 30, cpu: 60s }
