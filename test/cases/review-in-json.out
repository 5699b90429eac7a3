{"edition":"open","decisions":[{"document":"essay","verdict":{"admit_without":[{"passage":"epigraph","within":{"work":"essay","is_translated":false},"quoted":{"work":"poem","is_translated":false},"reason":{"work":"poem","is_translated":false,"problem":"unsuitable_terms"}}]},"retained":[{"text":{"work":"essay","is_translated":false},"is_cut":true,"licenses":["CC-BY"],"grants":[]}],"attributions":["Tom Okafor"],"requests":[{"work":"poem","ask":{"exception":{"license":"CC-BY-NC","missing_permissions":["sell"],"unmet_obligations":[]}}}]},{"document":"pamphlet","verdict":{"exclude":{"work":"pamphlet","is_translated":false,"problem":"unknown_terms"}},"retained":[],"attributions":[],"requests":[{"work":"pamphlet","ask":"terms"}]}],"attributions":["Tom Okafor"],"requests":[{"request":{"work":"poem","ask":{"exception":{"license":"CC-BY-NC","missing_permissions":["sell"],"unmet_obligations":[]}}},"source":"Li Wen","documents":["essay"]},{"request":{"work":"pamphlet","ask":"terms"},"source":"Anonymous","documents":["pamphlet"]}]}
