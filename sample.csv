participant,trial,condition,event,time_ms
p01,1,quiet,tap,1634.1
p01,1,quiet,beat,1651.0
p01,1,quiet,tap,2291.8
p01,1,quiet,beat,2312.8
p01,1,quiet,tap,2958.3
p01,1,quiet,beat,2981.1
p01,1,quiet,tap,3585.0
p01,1,quiet,beat,3651.0
p01,1,quiet,tap,4295.5
p01,1,quiet,beat,4317.9
p01,1,quiet,tap,4952.5
p01,1,quiet,beat,4977.0
p01,1,quiet,tap,5597.5
p01,1,quiet,beat,5624.0
p01,1,quiet,tap,6238.8
p01,1,quiet,beat,6255.1
p01,1,quiet,tap,6857.8
p01,1,quiet,beat,6866.9
p01,1,quiet,tap,7440.1
p01,1,quiet,beat,7457.1
p01,1,quiet,beat,8024.1
p01,1,quiet,tap,8029.3
p01,1,quiet,tap,8560.2
p01,1,quiet,beat,8567.1
p01,1,quiet,tap,9031.5
p01,1,quiet,beat,9086.4
p01,1,quiet,tap,9544.9
p01,1,quiet,beat,9583.3
p01,1,quiet,tap,10028.3
p01,1,quiet,beat,10059.9
p01,1,quiet,tap,10499.5
p01,1,quiet,tap,10513.5
p01,1,quiet,beat,10519.1
p01,1,quiet,tap,10939.1
p01,1,quiet,beat,10964.5
p01,1,quiet,tap,11394.4
p01,1,quiet,beat,11400.3
p01,1,quiet,tap,11802.1
p01,1,quiet,beat,11831.0
p01,1,quiet,tap,12244.5
p01,1,quiet,beat,12261.5
p01,1,quiet,tap,12667.5
p01,1,quiet,beat,12696.4
p01,1,quiet,tap,13133.6
p01,1,quiet,beat,13140.4
p01,1,quiet,tap,13155.4
p01,1,quiet,tap,13567.3
p01,1,quiet,beat,13597.7
p01,1,quiet,tap,14041.3
p01,1,quiet,beat,14071.9
p01,1,quiet,beat,14566.2
p01,1,quiet,beat,15082.6
p01,1,quiet,tap,15087.4
p01,1,quiet,tap,15571.2
p01,1,quiet,tap,15595.6
p01,1,quiet,beat,15622.7
p01,1,quiet,tap,16161.2
p01,1,quiet,beat,16186.7
p01,1,quiet,tap,16726.8
p01,1,quiet,beat,16774.0
p01,1,quiet,tap,17360.0
p01,1,quiet,beat,17383.3
p01,1,quiet,tap,17999.8
p01,1,quiet,beat,18012.2
p01,1,quiet,tap,18631.0
p01,1,quiet,beat,18657.4
p01,2,distracted,tap,1626.5
p01,2,distracted,beat,1659.1
p01,2,distracted,beat,2306.1
p01,2,distracted,tap,2318.8
p01,2,distracted,tap,2936.3
p01,2,distracted,beat,2937.2
p01,2,distracted,tap,2950.7
p01,2,distracted,tap,3513.8
p01,2,distracted,tap,3546.9
p01,2,distracted,beat,3549.1
p01,2,distracted,tap,4100.7
p01,2,distracted,beat,4139.2
p01,2,distracted,tap,4649.0
p01,2,distracted,beat,4706.2
p01,2,distracted,tap,5216.9
p01,2,distracted,beat,5249.2
p01,2,distracted,tap,5738.9
p01,2,distracted,beat,5768.5
p01,2,distracted,tap,6242.7
p01,2,distracted,beat,6265.4
p01,2,distracted,beat,6742.0
p01,2,distracted,tap,6774.1
p01,2,distracted,beat,7201.2
p01,2,distracted,tap,7293.0
p01,2,distracted,beat,7646.6
p01,2,distracted,tap,7796.4
p01,2,distracted,tap,7848.3
p01,2,distracted,beat,8082.4
p01,2,distracted,tap,8273.2
p01,2,distracted,beat,8513.1
p01,2,distracted,tap,8722.3
p01,2,distracted,beat,8943.6
p01,2,distracted,tap,9126.3
p01,2,distracted,beat,9378.5
p01,2,distracted,tap,9580.7
p01,2,distracted,beat,9822.5
p01,2,distracted,tap,10048.6
p01,2,distracted,beat,10279.8
p01,2,distracted,tap,10491.6
p01,2,distracted,beat,10754.0
p01,2,distracted,tap,10948.0
p01,2,distracted,beat,11248.3
p01,2,distracted,tap,11466.8
p01,2,distracted,beat,11764.8
p01,2,distracted,tap,12032.0
p01,2,distracted,beat,12304.8
p01,2,distracted,tap,12477.9
p01,2,distracted,beat,12868.8
p01,2,distracted,tap,12977.1
p01,2,distracted,beat,13456.2
p01,2,distracted,tap,13510.1
p01,2,distracted,tap,14039.1
p01,2,distracted,beat,14065.5
p01,2,distracted,tap,14663.1
p01,2,distracted,beat,14694.3
p01,2,distracted,beat,15339.5
p01,2,distracted,tap,15966.0
p01,2,distracted,beat,15997.4
p01,2,distracted,tap,16638.6
p01,2,distracted,beat,16663.5
p01,2,distracted,tap,17259.5
p01,2,distracted,beat,17333.3
p01,2,distracted,tap,17948.1
p01,2,distracted,beat,18002.1
p01,2,distracted,beat,18665.0
p01,2,distracted,tap,18668.5
p02,1,quiet,beat,1651.0
p02,1,quiet,beat,2312.8
p02,1,quiet,tap,2907.7
p02,1,quiet,beat,2981.1
p02,1,quiet,tap,3620.3
p02,1,quiet,beat,3651.0
p02,1,quiet,tap,4281.7
p02,1,quiet,beat,4317.9
p02,1,quiet,tap,4943.6
p02,1,quiet,beat,4977.0
p02,1,quiet,tap,5566.6
p02,1,quiet,beat,5624.0
p02,1,quiet,tap,6246.2
p02,1,quiet,beat,6255.1
p02,1,quiet,tap,6843.8
p02,1,quiet,beat,6866.9
p02,1,quiet,tap,7432.5
p02,1,quiet,beat,7457.1
p02,1,quiet,tap,8014.2
p02,1,quiet,beat,8024.1
p02,1,quiet,tap,8064.1
p02,1,quiet,tap,8517.9
p02,1,quiet,beat,8567.1
p02,1,quiet,tap,8965.8
p02,1,quiet,beat,9086.4
p02,1,quiet,tap,9130.8
p02,1,quiet,tap,9570.9
p02,1,quiet,beat,9583.3
p02,1,quiet,tap,10023.1
p02,1,quiet,beat,10059.9
p02,1,quiet,tap,10496.6
p02,1,quiet,beat,10519.1
p02,1,quiet,beat,10964.5
p02,1,quiet,tap,11364.0
p02,1,quiet,beat,11400.3
p02,1,quiet,tap,11805.3
p02,1,quiet,beat,11831.0
p02,1,quiet,tap,12247.0
p02,1,quiet,beat,12261.5
p02,1,quiet,tap,12664.7
p02,1,quiet,beat,12696.4
p02,1,quiet,tap,13109.3
p02,1,quiet,beat,13140.4
p02,1,quiet,tap,13567.3
p02,1,quiet,beat,13597.7
p02,1,quiet,tap,14065.1
p02,1,quiet,beat,14071.9
p02,1,quiet,tap,14522.2
p02,1,quiet,beat,14566.2
p02,1,quiet,tap,15042.0
p02,1,quiet,beat,15082.6
p02,1,quiet,tap,15613.8
p02,1,quiet,beat,15622.7
p02,1,quiet,tap,16174.5
p02,1,quiet,beat,16186.7
p02,1,quiet,beat,16774.0
p02,1,quiet,tap,16778.8
p02,1,quiet,tap,17368.3
p02,1,quiet,beat,17383.3
p02,1,quiet,tap,17991.3
p02,1,quiet,beat,18012.2
p02,1,quiet,tap,18623.8
p02,1,quiet,beat,18657.4
p02,1,quiet,tap,18676.7
p02,2,distracted,tap,1630.2
p02,2,distracted,beat,1659.1
p02,2,distracted,tap,2284.7
p02,2,distracted,beat,2306.1
p02,2,distracted,tap,2902.4
p02,2,distracted,beat,2937.2
p02,2,distracted,tap,3521.6
p02,2,distracted,beat,3549.1
p02,2,distracted,tap,4063.3
p02,2,distracted,beat,4139.2
p02,2,distracted,tap,4654.2
p02,2,distracted,beat,4706.2
p02,2,distracted,tap,5201.3
p02,2,distracted,beat,5249.2
p02,2,distracted,tap,5761.9
p02,2,distracted,beat,5768.5
p02,2,distracted,tap,6226.5
p02,2,distracted,beat,6265.4
p02,2,distracted,beat,6742.0
p02,2,distracted,tap,6748.8
p02,2,distracted,tap,7177.6
p02,2,distracted,beat,7201.2
p02,2,distracted,tap,7622.5
p02,2,distracted,beat,7646.6
p02,2,distracted,tap,8061.7
p02,2,distracted,beat,8082.4
p02,2,distracted,tap,8470.7
p02,2,distracted,beat,8513.1
p02,2,distracted,beat,8943.6
p02,2,distracted,tap,8946.0
p02,2,distracted,tap,8999.8
p02,2,distracted,tap,9372.3
p02,2,distracted,beat,9378.5
p02,2,distracted,tap,9791.6
p02,2,distracted,beat,9822.5
p02,2,distracted,beat,10279.8
p02,2,distracted,tap,10433.9
p02,2,distracted,tap,10717.2
p02,2,distracted,beat,10754.0
p02,2,distracted,tap,11232.0
p02,2,distracted,beat,11248.3
p02,2,distracted,tap,11736.0
p02,2,distracted,beat,11764.8
p02,2,distracted,tap,12276.3
p02,2,distracted,beat,12304.8
p02,2,distracted,tap,12861.1
p02,2,distracted,beat,12868.8
p02,2,distracted,tap,12886.7
p02,2,distracted,beat,13456.2
p02,2,distracted,tap,13477.9
p02,2,distracted,tap,14056.5
p02,2,distracted,beat,14065.5
p02,2,distracted,tap,14636.7
p02,2,distracted,beat,14694.3
p02,2,distracted,tap,15267.7
p02,2,distracted,beat,15339.5
p02,2,distracted,tap,15960.4
p02,2,distracted,beat,15997.4
p02,2,distracted,tap,16605.2
p02,2,distracted,beat,16663.5
p02,2,distracted,tap,17311.0
p02,2,distracted,beat,17333.3
p02,2,distracted,tap,17973.7
p02,2,distracted,beat,18002.1
p02,2,distracted,tap,18643.3
p02,2,distracted,beat,18665.0
