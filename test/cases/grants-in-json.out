{"edition":"open","decisions":[{"document":"essay","verdict":"admit","retained":[{"text":{"work":"essay","is_translated":false},"is_cut":false,"licenses":["CC-BY"],"grants":[]},{"text":{"work":"poem","is_translated":false},"is_cut":false,"licenses":["CC-BY-NC"],"grants":["L-1"]}],"attributions":["Tom Okafor","Li Wen"],"requests":[]}],"attributions":["Tom Okafor","Li Wen"],"requests":[]}
