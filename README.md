# A Fair Family Quiz
A quiz for one keyboard, which deals each player questions at their own level.
