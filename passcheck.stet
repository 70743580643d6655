// Judges a password against several organizations' policies. This is what another project imports.
//
//     checker = Checker.new([passcheck.parse(shop_json), passcheck.parse(bank_json)])
//     report = checker.check(password, ["Marta Nowak", "1983-05-17"])
//     if not report.is_accepted() { show(report.explain()) }
pub module

import json
import ./src/bands
import ./src/checker
import ./src/classes
import ./src/config
import ./src/conflicts
import ./src/keyboard
import ./src/policy
import ./src/scoring
import ./src/verdict

// Reads a policy from JSON. An unknown field is an error.
pub fn parse(source: [u8]) -> Config fails json.Error { config.parse(source) }

// A policy, as its organization writes it.
pub type Config = config.Config
pub type Name = config.Name
pub type Length = config.Length
pub type Characters = config.Characters
pub type Count = config.Count
pub type KindCount = config.KindCount
pub type Alphabet = config.Alphabet
pub type Band = bands.Band
pub type Bands = bands.Bands
pub type Bits = scoring.Bits
pub type Costs = config.Costs
pub type WordList = config.WordList
pub type Word = config.Word
pub type Scope = config.Scope
pub type LookAlikeGroup = config.LookAlikeGroup
pub type Row = keyboard.Row

// Policies that are ready to judge many passwords.
pub type Checker = checker.Checker
pub type SetupError = checker.SetupError
pub type Policy = policy.Policy

// What a check says.
pub type Report = checker.Report
pub type Verdict = verdict.Verdict
pub type Unmet = verdict.Unmet
pub type CharacterClass = classes.CharacterClass
pub type Advice = verdict.Advice
pub type Conflict = conflicts.Conflict
pub type NoRoom = conflicts.NoRoom
pub type Demand = conflicts.Demand

// How a password was scored, for tuning a policy's costs.
pub type Score = scoring.Score
pub type Piece = scoring.Piece
pub type Kind = scoring.Kind
