// The time that posts expire by.
import server/backend { Now, User }

export query now(_user: User, server_time: Now) -> Moment { server_time }
