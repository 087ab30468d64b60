# This One or That

Ranks a list of projects by asking which of two matters more.
