// The library, as other projects see it. They can't import the modules in src/.
pub module

import json
import ./src/admission
import ./src/answers
import ./src/catalog
import ./src/clearance
import ./src/contents
import ./src/corpus
import ./src/report
import ./src/requests
import ./src/review
import ./src/survey
import ./src/terms
import ./src/work

// What the curators supply.
pub type Catalog = catalog.Catalog
pub type License = catalog.License
pub type Edition = catalog.Edition
pub type Entry = catalog.Entry
pub type Excerpt = catalog.Excerpt
pub type Answer = catalog.Answer
pub type Outcome = catalog.Outcome
pub type Name = catalog.Name
pub type Uses = catalog.Uses

// The same, once `Corpus(catalog)` has checked it.
pub type Corpus = corpus.Corpus
pub type Invalid = corpus.Invalid
pub type Fault = answers.Fault
pub type Flaw = answers.Flaw
pub type Work = work.Work
pub type Acknowledgment = corpus.Acknowledgment
pub type Terms = terms.Terms

// What's decided.
pub type Review = review.Review
pub type Petition = review.Petition
pub type Decision = admission.Decision
pub type Verdict = admission.Verdict
pub type Removal = admission.Removal
pub type Reason = survey.Reason
pub type Problem = survey.Problem
pub type Retained = survey.Retained
pub type Version = contents.Version
pub type Request = requests.Request
pub type Ask = requests.Ask
pub type Gap = clearance.Gap

// Reads a catalog from JSON.
pub fn read_catalog(source: [u8]) -> Catalog fails json.Error { catalog.read(source) }

// Decides whether one document may enter an edition. If it isn't listed, its terms are unknown.
pub fn decide(corpus: Corpus, edition: Edition, document: Str) -> Decision {
  admission.decide(corpus, edition, document)
}

// Decides about every document, and gathers the edition's attribution list and requests.
pub fn review_edition(corpus: Corpus, edition: Edition) -> Review {
  review.of_edition(corpus, edition)
}

// Writes a review for people to read, as the command prints it.
pub fn as_text(reviewed: Review) -> Text { report.as_text(reviewed) }
