"""The service's limits, as README.md gives them."""
MEMBERS = 2000
COMMITTEES = 500
WORKLOAD = 30  # posts for each member
CHOICES = 50  # preferences for each member
OPEN_DRAFTS = 100
MOVES = 10_000  # in each draft
