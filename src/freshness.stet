// Lets a page make sure that it's up to date.
import server/backend { User }

// This does nothing. But a page that awaits a mutation then has new results for all of its queries,
// and it has no other way to wait for those.
export mutation catch_up(_user: User) { safe to repeat }
