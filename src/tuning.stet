// The classes of piano, and how long each takes to tune.
import json { Json }
import sql { Row }

pub table Class | visit_length: Duration {
  ordinary      | 90m
  concert       | 2h
}

pub Class is Json
pub Class is Row
