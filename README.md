# crashwatch

A release monitor for the terminal. It groups crash reports by their call stacks, and separates a widespread new fault from a few installations that crash repeatedly.
