#!/usr/bin/env python3
"""Pins down what the old script does, since the new command keeps its ratings."""

import sys
import unittest
from pathlib import Path

sys.dont_write_bytecode = True
sys.path.insert(0, str(Path(__file__).resolve().parent.parent / "legacy"))

from old_script import derive_ratings, draft


class Ratings(unittest.TestCase):
    def test_a_game_counts_as_its_percentile_within_its_role(self):
        scores = [("Ann", "tank", 9000), ("Bo", "tank", 100), ("Ann", "healer", -2), ("Bo", "healer", 0.5)]
        self.assertEqual(
            derive_ratings(["Ann", "Bo"], ["tank", "healer"], scores),
            {"Ann": {"tank": 62, "healer": 38}, "Bo": {"tank": 38, "healer": 62}},
        )

    def test_more_games_count_for_more(self):
        scores = [("Ann", "tank", 9)] * 4 + [("Bo", "tank", 9)] + [("Gone", "tank", 1)] * 5
        self.assertEqual(derive_ratings(["Ann", "Bo"], ["tank"], scores), {"Ann": {"tank": 70}, "Bo": {"tank": 62}})

    def test_a_role_never_played_is_rated_average(self):
        self.assertEqual(derive_ratings(["Ann"], ["tank"], [("Ann", "healer", 3)]), {"Ann": {"tank": 50}})


class Draft(unittest.TestCase):
    def test_the_sides_take_turns_and_the_weakest_is_left_out(self):
        ratings = {name: {"any": rating} for name, rating in zip("abcde", [10, 90, 70, 80, 70])}
        self.assertEqual(
            draft(ratings, {"any": 2}, dict.fromkeys(ratings, [])),
            {"b": ("red", "any"), "d": ("blue", "any"), "c": ("red", "any"), "e": ("blue", "any")},
        )

    def test_picking_the_only_healers_as_tanks_leaves_nobody_to_heal(self):
        ratings = {name: {"tank": tank, "healer": 50} for name, tank in zip("abcd", [90, 80, 20, 10])}
        refusals = {"a": [], "b": [], "c": ["healer"], "d": ["healer"]}
        self.assertEqual(
            draft(ratings, {"tank": 1, "healer": 1}, refusals), {"a": ("red", "tank"), "b": ("blue", "tank")}
        )


unittest.main()
