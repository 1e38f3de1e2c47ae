# Option Payoff Notepad

Type a trader's shorthand for an option combination, and get its exact payoff at expiry.
