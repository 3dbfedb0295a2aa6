# Bracket Ripple Desk

A tournament service that follows winner and loser links through custom brackets. It shows where two
teams could next meet, and exactly what an overturned result undoes. It speaks JSON over HTTP, and
keeps its data in Postgres.
